// Checks that in overloaded video, a stage with regular keyframes isn't named ahead of one that
// costs clearly more. By hand, it takes the number of pipelines to draw for each spacing.

import random
import ../tests/arguments { number_argument }
import ../tests/overload { draw_overload }
import ../tests/trial { Keyframes, Part, Trial, droppers }

// Keyframes mustn't put a stage ahead of one that costs this many percent of what it does.
const limit = 150

// Drops fall into step with keyframes that are close together, or as far apart as the queues up to
// their stage are long. Chance seldom hits either.
type Spacing = any_gap | close | queue_long

// Returns a video, and the stage in it that has keyframes.
fn draw_video(spacing: Spacing, seed: Int) -> (Trial, Size) {
  var rng = random.new(seed + (1 << 32))
  load = rng.between(110, if spacing == :queue_long { 125 } else { 200 })
  var trial = draw_overload(:video, :cold, seed, load).trial
  stage = rng.below(trial.parts.size)
  match spacing {
    :any_gap => add_any_keyframes(edit trial.parts[stage], edit rng)
    :close => add_tempting_keyframes(edit trial, stage, rng.between(2, 5), edit rng)
    :queue_long => {
      gap = trial.parts[..stage + 1].sum(part => part.capacity)
      add_tempting_keyframes(edit trial, stage, gap, edit rng)
    }
  }

  (trial, stage)
}

// Makes the next stage cost enough more than this one, and puts most of its cost in keyframes.
fn add_tempting_keyframes(edit trial: Trial, stage: Size, gap: Size, edit rng: random.Rng) {
  other = (stage + 1) % trial.parts.size
  if other != stage {
    both = trial.parts[stage].cost + trial.parts[other].cost
    trial.parts[stage].cost = both * 100 / (100 + rng.between(limit, 250))
    trial.parts[other].cost = both - trial.parts[stage].cost
  }

  moved = trial.parts[stage].cost * rng.between(80, 100) / 100
  move_into_keyframes(edit trial.parts[stage], moved, gap, edit rng)
}

fn add_any_keyframes(edit part: Part, edit rng: random.Rng) {
  gap = rng.between(2, if rng.chance(0.5) { 50 } else { 250 })

  // Half are about as costly as they can be without counting as keyframes.
  moved = if rng.chance(0.5) {
    part.cost * rng.between(1, 100) / 100
  } else {
    part.cost * 3 / (gap + 3)
  }

  move_into_keyframes(edit part, moved, gap, edit rng)
}

// The stage's average stays as it is.
fn move_into_keyframes(edit part: Part, moved: Duration, gap: Size, edit rng: random.Rng) {
  part.cost -= moved
  part.keyframes = Keyframes { gap, first: rng.below(gap), extra: moved * gap }
}

// What the costliest stage takes for some frames, in percent of what this one does.
fn costliest_percent(trial: Trial, stage: Size, frames: [Int]) -> Int {
  totals =
    List.filled_by(trial.parts.size, at => frames.sum(frame => trial.cost(at, frame).micros()))
  (totals.max() else never) * 100 / totals[stage]
}

// Returns that percentage if the stage is named. Drops can fall into step with the keyframes, so
// that for minutes all of them get in, or none. So a stage only counts as cheaper if it's so both
// for all the frames, and for those that were accepted.
fn overlooked(trial: Trial, stage: Size) -> Int? {
  frames = List.filled_by(6000, frame => frame)
  var simulation = trial.start(), accepted = List<Int>()
  for frame in frames {
    if trial.step(edit simulation, frame) { accepted.push(frame) }
  }

  if accepted.size == frames.size { panic("the pipeline isn't overloaded") }
  if simulation.report(0).bottleneck() != stage { return none }
  min(costliest_percent(trial, stage, frames), costliest_percent(trial, stage, accepted))
}

// Returns how many failed.
fn check(spacing: Spacing, count: Int) -> Int {
  var failures = 0, most = 100
  for seed in 0..count {
    (video, stage) = draw_video(spacing, seed)
    var trial = video
    for kind in droppers {
      trial.kind = kind
      percent = overlooked(trial, stage) else continue
      most = max(most, percent)
      if percent >= limit {
        if failures == 0 { Console.print("seed {seed}: {trial}") }
        failures += 1
      }
    }
  }

  Console.print(
    "{spacing.name}: {failures} of {count * droppers.size} failed, and no stage cost over {most}% of one that was named ahead of it"
  )
  failures
}

fn main() -> u8 {
  count = number_argument(0, default: 1000)
  u8(Spacing.all.sum(spacing => check(spacing, count)) > 0)
}
