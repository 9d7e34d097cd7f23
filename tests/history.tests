// Recovery and blame are promised whatever came before. Here video follows several kinds of earlier
// work, whose items may be thousands of times slower and costlier than its frames. Or it has had
// minimums, which may have starved its other stages.

import random
import shares { Simulation, Stage, whole }
import ./overload { Overload, draw_overload }
import ./trial { Trial, draw, droppers }

// An item is the number of its kind, and the video's frames are the last.
const frame = 3
const gaps = [0ms, 1ms, 40ms, 1s, 30s, 1m]

fn cost(kind: Int, costs: [Duration; 4]) -> Duration { costs[kind] }

// Plays the earlier work, and then the video until all of that has left.
fn after_history(video: Trial, seed: Int) -> Simulation {
  var rng = random.new(seed + (1 << 32))
  paces = List.filled_by(frame, _ => gaps[rng.below(gaps.size)])
  stages = video.parts.map(part => {
    var costs = [part.cost; 4]
    for kind, gap in paces {
      costs[kind] = max(gap, 10ms) * [0, 1, 10, 30, 90, 300][rng.below(6)] / 100
    }

    Stage {
      name: "stage",
      capacity: part.capacity,
      importance: part.importance,
      cost: cost(_, costs),
    }
  })

  var simulation = Simulation.new([stages], kinds: [video.kind])
  for kind, gap in paces {
    for _ in 0..1 << rng.below(6) {
      simulation.offer(0, kind)
      simulation.run_for(gap)
    }

    if rng.chance(0.5) { simulation.run_for(rng.below(600) * 1s) }
  }

  // Footage is judged a stretch at a time, so the rest of the last one counts as earlier work too.
  play(edit simulation, 7)
  accepted = simulation.report(0).entered - simulation.report(0).dropped
  while simulation.report(0).finished < accepted { play(edit simulation, 1) }
  simulation
}

fn play(edit simulation: Simulation, frames: Int) {
  for _ in 0..frames {
    simulation.offer(0, frame)
    simulation.run_for(40ms)
  }
}

test "video that fits recovers within 40 seconds, whatever came before" (seed: u32) {
  set_time_limit(120s)
  var simulation = after_history(Trial { ..draw(:video, seed), kind: each(droppers) }, seed)
  play(edit simulation, 1000)
  before = simulation.report(0)
  play(edit simulation, 1500)
  expect simulation.report(0).dropped == before.dropped
}

fn expect_blame(edit simulation: Simulation, drawn: Overload) {
  before = simulation.report(0)
  play(edit simulation, 2500)

  after = simulation.report(0)
  blamed = after.stages[drawn.costliest].blamed - before.stages[drawn.costliest].blamed
  expect blamed > 0 and after.dropped - before.dropped - blamed <= drawn.allowance()
}

type TooMuch = Int where 110 <= it <= 400

test "video that's too much blames its costliest stage, whatever came before" (
  seed: u32,
  load: TooMuch,
) {
  set_time_limit(120s)
  drawn = draw_overload(:video, :cold, seed, load)
  var simulation = after_history(Trial { ..drawn.trial, kind: each(droppers) }, seed)
  expect_blame(edit simulation, drawn)
}

// Plays the video, with no hard frames, under minimums that are then all taken away.
fn after_minimums(video: Trial, seed: Int) -> Simulation {
  var rng = random.new(seed + (1 << 32))
  var simulation = Trial { ..video, hard_from: 0, steady_from: 0 }.start()
  var left = whole
  for stage in 0..video.parts.size {
    minimum = [0, left, rng.between(0, left)][rng.below(3)]
    simulation.set_minimum(0, stage, minimum)
    left -= minimum
    play(edit simulation, rng.below(500))
  }

  for stage in 0..video.parts.size { simulation.set_minimum(0, stage, 0) }
  simulation
}

test "video that fits recovers within 40 seconds of losing its minimums" (seed: u32) {
  var simulation = after_minimums(Trial { ..draw(:video, seed), kind: each(droppers) }, seed)
  play(edit simulation, 1000)
  before = simulation.report(0)
  play(edit simulation, 1500)
  expect simulation.report(0).dropped == before.dropped
}

test "video that's too much blames its costliest stage once its minimums are gone" (
  seed: u32,
  load: TooMuch,
) {
  drawn = draw_overload(:video, :cold, seed, load)
  var simulation = after_minimums(Trial { ..drawn.trial, kind: each(droppers) }, seed)
  expect_blame(edit simulation, drawn)
}
