// A stage's minimum can be changed while a simulation runs.

import shares { Overcommitted, PipelineKind, Report, Share, Simulation, percent, whole }
import sim
import tasks
import ./tape { blame, offer_at_once, play, stage, stages }
import ./trial { draw, droppers }

// A stage's share, its minimum in force and its latest minimum.
fn standing(report: Report, position: Size = 0) -> (Int, Int, Int) {
  shown = report.stages[position]
  (shown.share, shown.minimum, shown.latest_minimum)
}

test "a tape that's given a minimum halfway through drops no more" {
  var simulation = Simulation.new([stages([32ms]), stages([32ms])])
  play(edit simulation, 1500, tapes: 2)
  expect simulation.report(0).dropped == 543

  var unprotected = copy simulation
  play(edit unprotected, 1500, tapes: 2)
  expect unprotected.report(0).dropped == 1102

  simulation.set_minimum(0, 0, percent(85))
  play(edit simulation, 1500, tapes: 2)
  rare = simulation.report(0)
  expect rare.dropped == 543 and rare.finished == 2457 and rare.inside == 0
  expect rare.stages[0].share == percent(85)
  expect simulation.report(1).stages[0].share == percent(15) - 1  // A squeeze rounds down.
}

// Some of its stages are blocked by then, so their minimums have to wait for those after them.
test "minimums a little above its work save any tape from a hopeless rival" (seed: u32) {
  parts = draw(:video, seed).parts
  tape = parts.map(part => stage(part.cost, part.importance, part.capacity))
  kind = each(droppers)
  var simulation = Simulation.new([tape, stages([200ms], importances: [10])], kinds: [kind, kind])
  play(edit simulation, 1500, tapes: 2)
  for position, part in parts {
    work = (part.cost.micros() * whole).ceil_div(40_000)
    simulation.set_minimum(0, position, work * 105 / 100)
  }

  play(edit simulation, 25, tapes: 2)
  before = simulation.report(0)
  play(edit simulation, 1500, tapes: 2)
  expect simulation.report(0).dropped == before.dropped
}

test "a batch job whose minimum is taken away leaves all the time to a tape" {
  var job = stages([8ms], capacity: 8)
  job[0].minimum = percent(25)
  var simulation = Simulation.new([stages([80ms]), job], kinds: [:borrowing, :batch])
  offer_at_once(edit simulation, 1, 5000)
  play(edit simulation, 1500)
  simulation.set_minimum(1, 0, 0)
  play(edit simulation, 1500)

  batch = simulation.report(1)
  expect standing(batch) == (0, 0, 0) and batch.stages[0].busy == 15s
  expect batch.finished == 1875 and batch.latest_finish == 60s
  expect batch.inside == 8 and batch.waiting == 3117
  expect simulation.report(0).stages[0].busy == 105s
}

test "nothing moves until the next adjustment, and then the latest change counts" {
  var simulation = Simulation.new([stages([1s]), stages([8ms])], kinds: [:borrowing, :batch])
  simulation.offer(0, 0)
  offer_at_once(edit simulation, 1, 10)
  for minimum in [50, 25] {
    simulation.run_for(10ms)
    simulation.set_minimum(1, 0, percent(minimum))
  }

  simulation.run_for(11ms)
  before = simulation.report(1)
  expect standing(before) == (0, 0, percent(25)) and before.stages[0].busy == 0s

  simulation.run_for(33ms)
  after = simulation.report(1)
  expect standing(after) == (percent(25), percent(25), percent(25))
  expect after.stages[0].busy == 8ms and after.stages[0].borrowed == 0s and after.finished == 1
}

test "an adjustment that's due just now is the next one" {
  var simulation = Simulation.new([stages([1ms]), stages([1ms, 1ms])])
  simulation.run_for(each(0ms, 64ms))
  simulation.set_minimum(1, 1, percent(40))
  simulation.run_for(0s)
  expect standing(simulation.report(1), 1) == (0, 0, percent(40))
  simulation.run_for(1us)
  expect standing(simulation.report(1), 1) == (percent(40), percent(40), percent(40))
}

test "refused and repeated changes change nothing" {
  var tape = stages([400us, 31_600us, 2ms])
  tape[0].minimum = percent(30)
  var simulation = Simulation.new([tape]), untouched = Simulation.new([tape])
  play(edit untouched, 3000)
  for _ in 0..3000 {
    simulation.set_minimum(0, 0, percent(30))
    expect simulation.set_minimum(0, 2, percent(80)) fails Overcommitted { total: 1_100_000 }
    play(edit simulation, 1)
  }

  report = simulation.report(0)
  expect report == untouched.report(0)
  expect report.finished == 2465 and report.inside == 78 and report.dropped == 457
}

test "a blocked stage's higher minimum waits until the next stage has made room" {
  var simulation =
    Simulation.new([stages([0ms, 16ms], capacity: 1), stages([1h])], kinds: [:batch, :borrowing])

  offer_at_once(edit simulation, 0, 2)
  simulation.run_for(1ms)
  simulation.offer(1, 0)
  simulation.set_minimum(0, 0, percent(10))
  simulation.run_for(1s)
  expect standing(simulation.report(0)) == (0, 0, percent(10))

  simulation.set_minimum(0, 1, percent(50))
  simulation.run_for(100ms)
  expect standing(simulation.report(0)) == (percent(10), percent(10), percent(10))
  expect simulation.report(0).finished == 2
}

test "changing a stage that doesn't exist panics, even if another pipeline comes next" {
  sim.allow_panics(1)
  (pipeline, position) = each((0, 1), (1, 1), (2, 0))
  expect tasks.isolated(() => {
    var simulation = Simulation.new([stages([1ms]), stages([1ms])])
    simulation.set_minimum(pipeline, position, 0)
  }) fails tasks.StopReport { .. }
}

// Two jobs that have been waiting in line beside an idle pipeline. The second is more important.
fn rival_jobs(idle_kind: PipelineKind, first_minimum: Share) -> Simulation {
  var first = stages([1h], importances: [1])
  first[0].minimum = first_minimum
  var simulation = Simulation.new([first, stages([1h], importances: [9]), stages([1ms])], kinds: [
    :batch,
    :batch,
    idle_kind,
  ])

  for job in 0..2 { simulation.offer(job, 0) }
  simulation.run_for(8ms)
  simulation
}

fn busy_times(simulation: Simulation) -> List<Duration> {
  List.filled_by(2, job => simulation.report(job).stages[0].busy)
}

test "a job that's given a minimum borrows before those with none, from the next adjustment" {
  var simulation = rival_jobs(each(:plain, :borrowing), 0)
  simulation.set_minimum(0, 0, percent(25))
  simulation.run_for(56ms)
  expect busy_times(simulation) == [32ms, 32ms]
}

test "a job that loses its minimum takes its place among those with none" {
  var simulation = rival_jobs(each(:plain, :borrowing), percent(25))
  simulation.set_minimum(0, 0, 0)
  simulation.run_for(56ms)
  expect busy_times(simulation) == [32ms, 32ms]
}

test "where there are only batch jobs, a new minimum doesn't change the order of lending" {
  var simulation = rival_jobs(:batch, 0)
  simulation.set_minimum(0, 0, percent(25))
  simulation.run_for(56ms)
  expect busy_times(simulation) == [8ms, 56ms]
}

// Otherwise the other job would decide when the minimum came into force, and so reach a tape.
test "a job whose new minimum has to wait still borrows first, and so makes room for it" {
  var simulation = Simulation.new(
    [stages([0ms, 16ms], capacity: 1), stages([1h], importances: [9]), stages([1ms])],
    kinds: [:batch, :batch, :plain],
  )

  offer_at_once(edit simulation, 0, 2)
  simulation.run_for(1ms)
  simulation.offer(1, 0)
  simulation.set_minimum(0, 0, percent(10))
  simulation.run_for(63ms)
  expect simulation.report(0).finished == 2 and simulation.report(0).stages[0].minimum == 0
  simulation.run_for(1ms)
  expect simulation.report(0).stages[0].minimum == percent(10)
}

// A job of 8 seconds has as long to itself, unless an urgent one is offered items. It's then given
// a minimum, just as a tape begins.
fn frames_lost(urgent_items: Int, first_minimum: Share) -> Int {
  var job = stages([8ms], importances: [1])
  job[0].minimum = first_minimum
  var simulation = Simulation.new([stages([34ms]), job, stages([8ms], importances: [9])], kinds: [
    :borrowing,
    :batch,
    :batch,
  ])

  offer_at_once(edit simulation, 1, 1000)
  offer_at_once(edit simulation, 2, urgent_items)
  simulation.run_for(8s)
  simulation.set_minimum(1, 0, percent(25))
  play(edit simulation, 3000)
  simulation.report(0).dropped
}

// This is the exception in NOTES.md, and the way round it.
test "a job without minimums can reach a tape through one that's only given a minimum later" {
  expect frames_lost(urgent_items: 0, first_minimum: 0) == 0
  expect frames_lost(urgent_items: 1000, first_minimum: 0) == 64
  expect frames_lost(urgent_items: 1000, first_minimum: 1) == 0
}

test "a starved plain stage's need is below its work, so a minimum just above it doesn't save it" {
  var simulation = Simulation.new([stages([32ms]), stages([32ms])])
  play(edit simulation, 1500, tapes: 2)
  expect simulation.report(0).dropped == 543 and simulation.report(0).stages[0].need == 502_178

  simulation.set_minimum(0, 0, percent(55))
  play(edit simulation, 1500, tapes: 2)
  expect simulation.report(0).dropped == 749
}

test "a generous minimum on one stage can starve the others in its tape" {
  (minimum, dropped) = each((0, 1087), (65, 532), (85, 1255))
  var simulation = Simulation.new(List.filled(2, stages([4ms, 24ms, 4ms])))
  play(edit simulation, 1500, tapes: 2)
  expect simulation.report(0).dropped == 524

  simulation.set_minimum(0, 1, percent(minimum))
  play(edit simulation, 1500, tapes: 2)
  expect simulation.report(0).dropped == dropped
  if minimum == 85 { expect blame(simulation.report(0)) == [723, 530, 2] }
}
