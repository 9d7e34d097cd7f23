// Checks that in overloaded video, a stage with regular keyframes isn't named ahead of one that
// costs clearly more. By hand, it takes the number of pipelines to draw.

import random
import ../tests/overload { draw_overload }
import ../tests/trial { Keyframes, Trial, droppers }

// Keyframes mustn't put a stage ahead of one that costs this many percent of what it does.
const limit = 150

// Moves some of a stage's cost into keyframes, and keeps its average.
fn add_keyframes(edit trial: Trial, stage: Size, edit rng: random.Rng) {
  edit part = trial.parts[stage]
  gap = rng.between(2, if rng.chance(0.5) { 50 } else { 250 })

  // Half are about as costly as they can be without counting as keyframes.
  moved = if rng.chance(0.5) {
    part.cost * rng.between(1, 100) / 100
  } else {
    part.cost * 3 / (gap + 3)
  }

  part.cost -= moved
  part.keyframes = Keyframes { gap, first: rng.below(gap), extra: moved * gap }
}

// What the costliest stage takes for some frames, in percent of what this one does.
fn costliest_percent(trial: Trial, stage: Size, frames: [Int]) -> Int {
  totals =
    List.filled_by(trial.parts.size, at => frames.sum(frame => trial.cost(at, frame).micros()))
  (totals.max() else never) * 100 / totals[stage]
}

// Returns that percentage if the stage is named. Drops can fall into step with the keyframes, so
// that for minutes all of them get in, or none. So a stage only counts as cheaper if it's so both
// for all the frames, and for those that were accepted.
fn overlooked(trial: Trial, stage: Size) -> Int? {
  frames = List.filled_by(6000, frame => frame)
  var simulation = trial.start(), accepted = List<Int>()
  for frame in frames {
    if trial.play(edit simulation, frame) { accepted.push(frame) }
  }

  if accepted.size == frames.size { panic("the pipeline isn't overloaded") }
  if simulation.report(0).bottleneck() != stage { return none }
  min(costliest_percent(trial, stage, frames), costliest_percent(trial, stage, accepted))
}

fn main() -> u8 {
  count =
    Env.args().first().map(argument => argument.to_int() else panic("it isn't a number")) else 1000
  var failures = 0, most = 100
  for seed in 0..count {
    var rng = random.new(seed + (1 << 32))
    var trial = draw_overload(:video, :cold, seed, rng.between(110, 200)).trial
    stage = rng.below(trial.parts.size)
    add_keyframes(edit trial, stage, edit rng)

    for run_as in droppers {
      trial.run_as = run_as
      percent = overlooked(trial, stage) else continue
      most = max(most, percent)
      if percent >= limit {
        if failures == 0 { Console.print("seed {seed}: {trial}") }
        failures += 1
      }
    }
  }

  Console.print(
    "{failures} of {count * droppers.size} failed, and no stage cost over {most}% of one that was named ahead of it"
  )
  u8(failures > 0)
}
