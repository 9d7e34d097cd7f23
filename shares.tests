// Tests of how well the whole loop works, on video at 25 frames a second.

import ./tests/tape { frame_time, play, stage, stages }

// What a frame costs in a stage that needs this percentage of the processor to keep up.
fn cost_at(need: Int) -> Duration { frame_time * need / 100 }

fn costs_at(needs: [Int]) -> List<Duration> { needs.map(cost_at) }

fn has_found(report: Report, needs: [Int]) -> Bool {
  needs.size == report.stages.size
    and range(needs.size)
      .all(at => (report.stages[at].need - percent(needs[at])).abs() < percent(2))
}

fn range(size: Size) -> List<Int> { List.filled_by(size, at => at) }

type Light = Int where 0 <= it <= 28
type Roomy = Int where 8 <= it <= 100

test "stages that fit the processor lose nothing, from a cold start" (
  loads: [(Light, Importance); 3],
  capacity: Roomy,
) {
  var simulation =
    Simulation.new([loads.map(((need, importance)) => stage(cost_at(need), importance, capacity))])
  play(edit simulation, 500)
  expect simulation.report(0).dropped == 0
}

// Whether every queue stays from a fifth to a third full, while that many frames are offered.
fn stays_near_a_quarter(edit simulation: Simulation, frames: Int) -> Bool {
  for _ in 0..frames {
    play(edit simulation, 1)
    for each in simulation.report(0).stages {
      if not (each.queued * 3 <= each.capacity <= each.queued * 5) { return false }
    }
  }

  true
}

test "long queues overshoot from a cold start, and then stay about a quarter full" {
  var simulation = Simulation.new([stages(costs_at([10, 50, 10]), capacity: 1000)])
  play(edit simulation, 3000)
  expect simulation.report(0).inside == 1616

  play(edit simulation, 13_000)
  expect stays_near_a_quarter(edit simulation, 74_000)
  expect simulation.report(0).dropped == 0
}

// A stage that needs less than this can empty its queue on a trickle.
type Moderate = Int where 2 <= it <= 28
type Long = Int where 100 <= it <= 1000

test "any long queues settle once 32 times their length has come" (
  loads: [(Moderate, Importance); 3],
  capacity: Long,
) {
  var simulation =
    Simulation.new([loads.map(((need, importance)) => stage(cost_at(need), importance, capacity))])
  play(edit simulation, 32 * capacity)
  expect stays_near_a_quarter(edit simulation, 16 * capacity)
  expect simulation.report(0).dropped == 0
}

fn cleanup_cost(frame: Int) -> Duration {
  if 1000 <= frame < 2000 { 24ms } else { 4ms }
}

test "needs are found, and found again when the footage changes" {
  var tape = stages(costs_at([20, 0, 5]))
  tape[1].cost = cleanup_cost
  var simulation = Simulation.new([tape])
  play(edit simulation, 1000)
  expect has_found(simulation.report(0), [20, 10, 5]) and simulation.report(0).bottleneck() == 0
  play(edit simulation, 1000)
  expect has_found(simulation.report(0), [20, 60, 5]) and simulation.report(0).bottleneck() == 1
  play(edit simulation, 1000)
  expect has_found(simulation.report(0), [20, 10, 5])

  simulation.run_for(60s)
  expect simulation.report(0).finished == 3000
  expect simulation.report(0).stages.all(each => each.share < 10)
}

test "in overload the slow stage is named, and little time is wasted" {
  slow = each(0..4)
  var simulation =
    Simulation.new([range(4).map(at => stage(cost_at(if at == slow { 140 } else { 20 })))])
  play(edit simulation, 3000)

  // The stages need twice the processor, so at best half of the frames get through.
  report = simulation.report(0)
  expect report.bottleneck() == slow
  expect 1425 <= report.finished <= 1500
}

test "little time is wasted in overload when the other stages' costs differ" {
  var simulation = Simulation.new([stages([5ms, 56ms, 19ms])])
  play(edit simulation, 3000)
  expect 1425 <= simulation.report(0).finished <= 1500
  expect simulation.report(0).bottleneck() == 1
}

test "a cheap stage is the bottleneck if it's the one that's squeezed" {
  var simulation = Simulation.new([
    stages(costs_at([30, 20, 30]), importances: [10, 1, 10]),
    stages(costs_at([300]), importances: [10]),
  ])

  play(edit simulation, 2000, tapes: 2)
  expect simulation.report(0).dropped > 0 and simulation.report(0).bottleneck() == 1
}

test "an important pipeline loses nothing beside a hopeless one, which gets the rest" {
  var simulation = Simulation.new([
    stages(costs_at([200]), importances: [1]),
    stages(costs_at([20, 40]), importances: [8, 8]),
  ])

  play(edit simulation, 3000, tapes: 2)
  expect simulation.report(1).dropped == 0
  expect 590 <= simulation.report(0).finished <= 610
}

test "an important pipeline that needs 85% loses nothing, and leaves the rest to another" {
  var simulation = Simulation.new([
    stages(costs_at([10, 70, 5]), importances: [10, 10, 10]),
    stages(costs_at([200]), importances: [1]),
  ])

  play(edit simulation, 3000, tapes: 2)
  expect simulation.report(0).dropped == 0
  expect simulation.report(1).finished >= 200
}

test "a stage whose queue would swing gets a shorter period" {
  packets = stage(500us)
  var simulation = Simulation.new([[packets, packets], [stage(cost_at(20))]])
  for packet in 0..8000 {
    simulation.offer(0, packet)
    if packet % 16 == 0 { simulation.offer(1, packet) }
    simulation.run_for(2500us)
  }

  expect simulation.report(0).stages.all(each => each.period_ms <= 16)
  expect simulation.report(0).dropped == 0
  expect simulation.report(1).stages[0].period_ms == 32
}

test "a refusal says what was wrong" {
  expect "{Overcommitted { total: 1_200_000 }}"
    == "the minimums total 1200000 millionths, which is more than the processor"
  expect "{EmptyPipeline { pipeline: 2 }}" == "pipeline 2 has no stages"
}
