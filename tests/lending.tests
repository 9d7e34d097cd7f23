// Time that no stage can use on its own budget goes to one that may borrow.

import random
import shares { PipelineKind, Report, Simulation, percent, whole }
import ./tape { offer_at_once, play, stages }

test "a short job on an idle processor takes just as long as its work" {
  var simulation = Simulation.new([stages([10ms; 3], capacity: 1000)], kinds: [:borrowing])
  offer_at_once(edit simulation, 0, 200)
  simulation.run_for(10s)

  report = simulation.report(0)
  expect report.finished == 200 and report.latest_finish == 6s
  expect report.stages.map(stage => stage.busy) == [2s, 2s, 2s]
}

test "the same job runs on a trickle if it's plain" {
  var simulation = Simulation.new([stages([10ms; 3], capacity: 1000)])
  offer_at_once(edit simulation, 0, 200)
  simulation.run_for(200s)

  report = simulation.report(0)
  expect report.finished == 200 and report.latest_finish == 193_888_269us
  expect report.stages.map(stage => stage.busy) == [2s, 2s, 2s]
}

fn tape_with_unused_minimum(kind: PipelineKind) -> Report {
  var tape = stages([400us, 31_600us, 2ms])
  tape[0].minimum = percent(30)
  var simulation = Simulation.new([tape], kinds: [kind])
  play(edit simulation, 3000)
  simulation.report(0)
}

test "an unused minimum is lent, and the needs still show the real work" {
  report = tape_with_unused_minimum(:borrowing)
  expect report.finished == 3000 and report.latest_finish == 119_994ms
  for at, need in [1, 79, 5] {
    expect (report.stages[at].need - percent(need)).abs() <= percent(1)
  }

  expect report.stages[0].share >= percent(30) and report.stages[0].borrowed == 0s
  expect report.stages[1].borrowed > 0s
}

test "a plain pipeline borrows nothing, even if it loses input" {
  report = tape_with_unused_minimum(:plain)
  expect report.dropped == 457 and report.stages.all(stage => stage.borrowed == 0s)
}

test "an overloaded borrowing tape wastes no time, and blames its costliest stage" {
  tape = stages([2ms, 13ms, 48ms], importances: [10, 2, 5], capacity: 8)
  var simulation = Simulation.new([tape], kinds: [:borrowing])
  play(edit simulation, 3000)

  report = simulation.report(0)
  expect 120s - 3us < report.stages.sum(stage => stage.busy.micros()) * 1us <= 120s
  expect report.bottleneck() == 2 and report.stages[2].blamed * 10 >= report.dropped * 9 > 0
}

type Load = Int where 0 <= it <= 90

test "steady video's needs are within a point of its work, from 40 seconds on" (
  seed: u32,
  load: Load,
) {
  var rng = random.new(seed)
  weights = List.filled_by(rng.between(1, 1 << rng.below(5)), _ => rng.between(1, 30).pow(2))
  costs = weights.map(weight => 400us * load * weight / weights.sum())

  // The promise has no limits on the queues, the importances or the minimums.
  var video = stages(costs)
  for edit stage in video {
    stage.capacity = 1 << rng.below(16)
    stage.importance = rng.between(1, 10)
    if rng.chance(0.3) { stage.minimum = rng.between(0, whole / costs.size) }
  }

  var simulation = Simulation.new([video], kinds: [:borrowing])
  play(edit simulation, 1000)
  for step in 0..500 {
    for at, stage in simulation.report(0).stages {
      expect (stage.need - costs[at].micros() * whole / 40_000).abs() <= percent(1)
    }

    if step % 5 == 0 { simulation.offer(0, step) }
    simulation.run_for(8ms)
  }
}
