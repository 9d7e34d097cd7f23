// Recovery and blame are promised whatever came before. Here video follows several phases of
// earlier work, whose items may be thousands of times slower and costlier than its frames. Or it
// has had minimums, which may have starved its other stages.

import random
import shares { Simulation, Stage, whole }
import ./overload { Overload, draw_overload }
import ./tape { play }
import ./trial { Trial, draw, droppers, few_drops }

const phases = 3
const gaps = [0ms, 1ms, 40ms, 1s, 30s, 1m]

// The earlier work's items are negative, with one number for each phase. The others are frames.
fn item_of(phase: Int) -> Int { phase - phases }

fn cost(item: Int, earlier_costs: [Duration; phases], frame_cost: Duration) -> Duration {
  if item < 0 { earlier_costs[item + phases] } else { frame_cost }
}

// Plays the earlier work, and then the video until all of that has left.
fn after_history(video: Trial, seed: Int) -> Simulation {
  var rng = random.new(seed + (1 << 32))
  paces = List.filled_by(phases, _ => gaps[rng.below(gaps.size)])
  stages = video.parts.map(part => {
    var costs = [0s; phases]
    for phase, gap in paces {
      costs[phase] = max(gap, 10ms) * [0, 1, 10, 30, 90, 300][rng.below(6)] / 100
    }

    Stage {
      name: "stage",
      capacity: part.capacity,
      importance: part.importance,
      cost: cost(_, costs, part.cost),
    }
  })

  var simulation = Simulation.new([stages], kinds: [video.kind])
  for phase, gap in paces {
    for _ in 0..1 << rng.below(6) {
      simulation.offer(0, item_of(phase))
      simulation.run_for(gap)
    }

    if rng.chance(0.5) { simulation.run_for(rng.below(600) * 1s) }
  }

  // Footage is judged a stretch at a time, so the rest of the last one counts as earlier work too.
  play(edit simulation, 7)
  accepted = simulation.report(0).entered - simulation.report(0).dropped
  while simulation.report(0).finished < accepted { play(edit simulation, 1) }
  simulation
}

test "video that fits recovers within 40 seconds, whatever came before" (seed: u32) {
  set_time_limit(120s)
  var simulation = after_history(Trial { ..draw(:video, seed), kind: each(droppers) }, seed)
  play(edit simulation, 1000)
  before = simulation.report(0)
  play(edit simulation, 1500)
  expect simulation.report(0).dropped == before.dropped
}

fn expect_blame(edit simulation: Simulation, drawn: Overload) {
  before = simulation.report(0)
  play(edit simulation, 2500)

  after = simulation.report(0)
  blamed = after.stages[drawn.costliest].blamed - before.stages[drawn.costliest].blamed
  expect blamed > 0 and after.dropped - before.dropped - blamed <= few_drops()
}

type TooMuch = Int where 110 <= it <= 400

test "video that's too much blames its costliest stage, whatever came before" (
  seed: u32,
  load: TooMuch,
) {
  set_time_limit(120s)
  drawn = draw_overload(:video, :cold, seed, load)
  var simulation = after_history(Trial { ..drawn.trial, kind: each(droppers) }, seed)
  expect_blame(edit simulation, drawn)
}

// Plays the video, with no hard frames, under minimums that are then all taken away.
fn after_minimums(video: Trial, seed: Int) -> Simulation {
  var rng = random.new(seed + (1 << 32))
  var simulation = video.without_hard_frames().start()
  var left = whole
  for stage in 0..video.parts.size {
    minimum = [0, left, rng.between(0, left)][rng.below(3)]
    simulation.set_minimum(0, stage, minimum)
    left -= minimum
    play(edit simulation, rng.below(500))
  }

  for stage in 0..video.parts.size { simulation.set_minimum(0, stage, 0) }
  simulation
}

test "video that fits recovers within 40 seconds of losing its minimums" (seed: u32) {
  var simulation = after_minimums(Trial { ..draw(:video, seed), kind: each(droppers) }, seed)
  play(edit simulation, 1000)
  before = simulation.report(0)
  play(edit simulation, 1500)
  expect simulation.report(0).dropped == before.dropped
}

test "video that's too much blames its costliest stage once its minimums are gone" (
  seed: u32,
  load: TooMuch,
) {
  drawn = draw_overload(:video, :cold, seed, load)
  var simulation = after_minimums(Trial { ..drawn.trial, kind: each(droppers) }, seed)
  expect_blame(edit simulation, drawn)
}
