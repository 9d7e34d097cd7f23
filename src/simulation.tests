import sim
import tasks
import ../shares { percent }
import ../tests/tape { stage, stages }

test "a setup that can't work is refused" {
  expect Simulation.new([[stage(1ms)], []]) fails EmptyPipeline { pipeline: 1 }
  expect Simulation.new([
    [stage(1ms, minimum: percent(60))],
    [stage(1ms, minimum: percent(50))],
  ]) fails Overcommitted { total: 1_100_000 }
}

test "time passes with nothing to run" {
  var simulation = Simulation.new([])
  simulation.run_for(1s)
  expect simulation.now == 1s
}

test "an item takes exactly its stages' costs" {
  var simulation =
    Simulation.new([[stage(3ms, minimum: percent(50)), stage(2500us, minimum: percent(50))]])
  simulation.offer(0, 1)
  simulation.run_for(5499us)
  expect simulation.pipelines[0].finished == 0
  simulation.run_for(1us)
  expect simulation.pipelines[0].finished == 1
}

test "a report says when the latest item left the last stage" {
  var simulation =
    Simulation.new([[stage(3ms, minimum: percent(50)), stage(2500us, minimum: percent(50))]])
  simulation.offer(0, 1)
  simulation.run_for(5ms)
  expect simulation.report(0).latest_finish is none
  simulation.run_for(95ms)
  expect simulation.report(0).latest_finish == 5500us

  simulation.offer(0, 2)
  simulation.run_for(1s)
  expect simulation.report(0).latest_finish == 105_500us
}

test "a stage that never finishes can't take another's minimum" {
  hog = stage(Duration.from_ms(1 << 62), importance: 10, capacity: 1)
  var simulation = Simulation.new([[hog], [stage(1h, capacity: 1000, minimum: percent(25))]])
  simulation.offer(0, 1)
  simulation.offer(1, 1)
  simulation.run_for(3200ms)
  expect simulation.workers.map(worker => worker.busy_ns) == [2_400_000_000, 800_000_000]
}

test "the last item gets through stages whose minimum is 0" {
  var simulation = Simulation.new([[stage(5ms, capacity: 1000), stage(5ms, capacity: 1000)]])
  simulation.run_for(10s)
  simulation.offer(0, 1)
  simulation.run_for(1s)
  expect simulation.pipelines[0].finished == 1
}

test "a burst that overflows the first queue isn't blamed on a stage that's keeping up" {
  var simulation = Simulation.new([[stage(1ms)], stages([1ms, 20ms], capacity: 16)])
  for item in 0..100 {
    simulation.offer(1, item)
    simulation.run_for(40ms)
  }

  expect simulation.report(1).bottleneck() == 1
  for item in 0..30 { simulation.offer(1, item) }

  report = simulation.report(1)
  expect report.entered == 130 and report.dropped >= 14
  expect report.stages.map(each => each.blamed) == [report.dropped, 0]
  expect report.bottleneck() == 0
  expect simulation.report(0).entered == 0 and simulation.report(0).bottleneck() is none
}

test "time stops at the longest Duration, and its last period isn't run twice" {
  last = Duration.from_ms(1 << 62)
  var simulation = Simulation.new([[stage(1h, minimum: whole)]])
  simulation.now = last - 100ms
  simulation.offer(0, 1)
  simulation.run_for(99ms)
  before = simulation.report(0).stages[0].busy
  simulation.run_for(1s)
  expect simulation.now == last and simulation.report(0).stages[0].busy == before + 1ms
}

test "a negative cost panics when its stage starts on the item" {
  sim.allow_panics(1)
  var simulation = Simulation.new([[stage(-1us)]])
  expect simulation.offer(0, 1)
  expect tasks.isolated(() => {
    var started = copy simulation
    started.run_for(1ms)
  }) fails tasks.StopReport { .. }
}

type Mistake = offer_to_missing | report_of_missing | negative_time | too_few_kinds

test "a caller's mistake panics" {
  sim.allow_panics(1)
  mistake = each(Mistake.all)
  expect tasks.isolated(() => {
    var simulation = Simulation.new([[stage(1ms)]])
    match mistake {
      :offer_to_missing => { _ = simulation.offer(1, 0) }
      :report_of_missing => { _ = simulation.report(1) }
      :negative_time => simulation.run_for(-1us)
      :too_few_kinds => {
        _ = Simulation.new([[stage(1ms)], [stage(1ms)]], kinds: [:plain])
      }
    }
  }) fails tasks.StopReport { .. }
}
