// Checks that in video that would fit the processor, a stage isn't blamed while it keeps leaving a
// tenth of its minimum unused. By hand, it takes the number of setups to draw.

import random
import shares { PipelineKind, Share, Simulation, StageReport, whole }
import ../tests/arguments { number_argument }
import ../tests/tape { play }
import ../tests/trial { Trial, draw, droppers, few_drops }

// The use of a minimum is measured over this many frames at a time, which is four seconds.
const window = 100

// The tape is the pipeline at `place`. It's given its minimums just before frame `change`.
data Setup { videos: List<Trial>, place: Size, minimums: List<Share>, change: Int }

fn steady_video(seed: Int, load: Int, kind: PipelineKind) -> Trial {
  Trial { ..draw(:video, seed, load), kind }.without_hard_frames()
}

fn draw_setup(seed: Int) -> Setup {
  var rng = random.new(~seed)
  var tape = steady_video(seed, [90, rng.between(10, 90)][rng.below(2)], droppers[rng.below(2)])
  if rng.chance(0.3) {
    for edit part in tape.parts { part.importance = 5 }
  }

  var videos: List<Trial> = [tape], place: Size = 0
  if rng.chance(0.8) {
    place = rng.below(2)
    rival = steady_video(seed + (1 << 32), rng.between(20, 300), PipelineKind.all[rng.below(3)])
    videos.insert(1 - place, rival)
  }

  Setup {
    videos,
    place,
    minimums: draw_minimums(tape, edit rng),
    change: [0, rng.below(1000)][rng.below(2)],
  }
}

// Each is 0, about its stage's work, or any part of what the others have left.
fn draw_minimums(tape: Trial, edit rng: random.Rng) -> List<Share> {
  var minimums = List.filled(tape.parts.size, Share(0)), left = whole
  var order = List.filled_by(tape.parts.size, at => at)
  rng.shuffle(edit order)
  for at in order {
    near = tape.parts[at].cost.micros() * whole / 40_000 * rng.between(50, 150) / 100
    minimums[at] = min([0, near, near, rng.between(0, left)][rng.below(4)], left)
    left -= minimums[at]
  }

  minimums
}

fn left_a_tenth(before: StageReport, after: StageReport) -> Bool {
  used = (after.busy - after.borrowed) - (before.busy - before.borrowed)
  after.minimum > 0 and used * 10 <= window * 40ms * after.minimum / whole * 9
}

// The drops that were blamed on a stage that left a tenth unused, both then and just before.
fn Setup.misplaced(self) -> Int {
  var simulation =
    Simulation.new(@videos.map(video => video.stages()), kinds: @videos.map(video => video.kind))
  play(edit simulation, @change, tapes: @videos.size)
  var before = simulation.report(@place)
  for at, minimum in @minimums { simulation.set_minimum(@place, at, minimum) }

  var misplaced = 0, was_spare = @minimums.map(_ => false)
  for _ in 0..3000 / window {
    play(edit simulation, window, tapes: @videos.size)
    after = simulation.report(@place)
    for at, stage in after.stages {
      is_spare = left_a_tenth(before.stages[at], stage)
      if is_spare and was_spare[at] { misplaced += stage.blamed - before.stages[at].blamed }
      was_spare[at] = is_spare
    }

    before = after
  }

  misplaced
}

fn main() -> u8 {
  count = number_argument(0, default: 2000)
  var failures = 0, most = 0
  for seed in 0..count {
    setup = draw_setup(seed)
    misplaced = setup.misplaced()
    most = max(most, misplaced)
    if misplaced > few_drops() {
      if failures == 0 { Console.print("seed {seed}: {setup}") }
      failures += 1
    }
  }

  Console.print(
    "{failures} of {count} failed, with at most {most} drops blamed on stages with time to spare"
  )
  u8(failures > 0)
}
