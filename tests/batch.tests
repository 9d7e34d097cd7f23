// A batch pipeline runs on its minimums and on the time that's left, and never drops input.

import shares { PipelineKind, Report, Share, Simulation, Stage, percent }
import ./tape { blame, offer_at_once, play, stages }

// The items that are finished, inside, dropped and waiting.
fn counts(report: Report) -> (Int, Int, Int, Int) {
  (report.finished, report.inside, report.dropped, report.waiting)
}

test "five batch jobs take nothing from a tape, and are done one after another" {
  tape = stages([4ms, 28ms, 2ms], importances: [10; 3])
  var alone = Simulation.new([tape])
  play(edit alone, 3000)

  var simulation = Simulation.new(
    [tape] + List.filled(5, stages([80ms], importances: [1])),
    kinds: [PipelineKind.plain] + List.filled(5, PipelineKind.batch),
  )

  for job in 1..=5 { offer_at_once(edit simulation, job, 100) }
  play(edit simulation, 3000)

  reports = List.filled_by(6, at => simulation.report(at))
  expect reports[0] == alone.report(0) and counts(reports[0]) == (2977, 23, 0, 0)
  for job in reports[1..3] { expect counts(job) == (100, 0, 0, 0) }
  expect "{reports[3]}".ends_with("\n63 entered: 31 finished, 32 inside, 0 dropped; 37 waiting")
  for job in reports[4..] {
    expect counts(job) == (0, 32, 0, 68) and job.stages[0].busy == 0s and job.latest_finish is none
  }
}

fn run_without_shares(edit simulation: Simulation, until: Duration) {
  while simulation.now < until {
    simulation.run_for(1ms)
    for job in 0..2 {
      expect simulation.report(job).stages.all(stage => stage.share == 0)
    }
  }
}

test "the more important job goes first, and then the other's later stage" {
  jobs = [stages([10ms, 10ms], capacity: 8), stages([10ms], importances: [9], capacity: 8)]
  var simulation = Simulation.new(jobs, kinds: [:batch, :batch])
  for job in 0..2 {
    offer_at_once(edit simulation, job, 20)
    expect simulation.report(job).entered == 8 and simulation.report(job).waiting == 12
  }

  run_without_shares(edit simulation, until: 305ms)
  expect simulation.report(1).finished == 20 and simulation.report(1).latest_finish == 200ms
  first = simulation.report(0)
  expect first.entered == 13 and counts(first) == (5, 8, 0, 7)
  expect first.stages.map(stage => (stage.busy, stage.borrowed)) == [(55ms, 55ms), (50ms, 50ms)]

  run_without_shares(edit simulation, until: 1s)
  expect simulation.report(0).finished == 20 and simulation.report(0).latest_finish == 600ms
}

test "a batch stage gives way in mid-item to a borrowing one, whatever their importances" {
  pipelines = [stages([1s], importances: [10]), stages([5ms], importances: [1])]
  var simulation = Simulation.new(pipelines, kinds: [:batch, :borrowing])
  simulation.offer(0, 0)
  simulation.run_for(100ms)
  simulation.offer(1, 0)
  simulation.run_for(1s)
  expect simulation.report(1).latest_finish == 105ms
    and simulation.report(0).latest_finish == 1005ms
}

test "a batch stage keeps its minimum beside an overloaded tape" {
  var job = stages([8ms], capacity: 8)
  job[0].minimum = percent(25)
  var simulation = Simulation.new([stages([80ms]), job], kinds: [:borrowing, :batch])
  offer_at_once(edit simulation, 1, 5000)
  play(edit simulation, 3000)

  video = simulation.report(0)
  batch = simulation.report(1)
  expect batch.stages[0].share == percent(25)
  expect batch.stages[0].busy == 30s and batch.stages[0].borrowed == 0s
  expect counts(batch) == (3750, 8, 0, 1242)
  expect video.stages[0].busy == 90s and counts(video) == (1125, 31, 1844, 0)
}

fn listed_cost(item: Int) -> Duration { [1s, 1h, 1h][item] }

test "a waiting item's cost isn't asked for" {
  job: List<Stage> = [Stage { name: "stage", capacity: 2, cost: listed_cost }]
  var simulation = Simulation.new([job], kinds: [:batch])
  for item in 0..10 { expect simulation.offer(0, item) }
  simulation.run_for(2s)
  expect counts(simulation.report(0)) == (1, 2, 0, 7)
}

test "a batch stage's need follows the time that it gets, however long its queue and its items" {
  job = stages([each(10ms, 1m)], capacity: each(8, 10_000))
  var simulation = Simulation.new([stages([32ms]), job], kinds: [:borrowing, :batch])
  offer_at_once(edit simulation, 1, 20_000)
  simulation.run_for(40s)
  expect simulation.report(1).stages[0].need >= percent(99)

  play(edit simulation, 1000)
  expect percent(19) <= simulation.report(1).stages[0].need <= percent(21)
}

// Two jobs of 8 seconds each. The less important one has a minimum.
fn rival_jobs(urgent_minimum: Share) -> List<List<Stage>> {
  var slow = stages([8ms], importances: [1]), urgent = stages([8ms], importances: [9])
  slow[0].minimum = percent(25)
  urgent[0].minimum = urgent_minimum
  [slow, urgent]
}

// If the urgent job went first, the other would still be on its minimum when the tape began, and
// the tape would lose 40 frames.
test "a job without minimums doesn't cost a tape frames by holding up a job that has one" {
  var simulation =
    Simulation.new([stages([34ms])] + rival_jobs(0), kinds: [:borrowing, :batch, :batch])
  for job in [1, 2] { offer_at_once(edit simulation, job, 1000) }
  simulation.run_for(8s)
  play(edit simulation, 3000)
  expect simulation.report(0).dropped == 0
  expect simulation.report(1).latest_finish == 8s and simulation.report(2).finished == 1000
}

test "the more important job still goes first if it has a minimum too, or if there's no tape" {
  (first_kind, urgent_minimum) = each((PipelineKind.borrowing, 1), (PipelineKind.batch, 0))
  pipelines = [stages([34ms])] + rival_jobs(urgent_minimum)
  var simulation = Simulation.new(pipelines, kinds: [first_kind, :batch, :batch])
  for job in [1, 2] { offer_at_once(edit simulation, job, 1000) }
  simulation.run_for(8s)
  expect simulation.report(1).stages[0].busy == 2s and simulation.report(2).stages[0].busy == 6s
}

// The job's first stages have these minimums, in millionths, and a tape takes all the rest.
fn stuck_job(costs: [Duration], minimums: [Share]) -> Report {
  var job = stages(costs)
  for at, minimum in minimums { job[at].minimum = minimum }
  var simulation = Simulation.new([stages([48ms]), job], kinds: [:borrowing, :batch])
  play(edit simulation, 3000, tapes: 2)
  simulation.report(1)
}

test "a stuck job names the stage that doesn't run, and not the one that's waiting for it" {
  report = stuck_job([8ms, 80ms], [percent(10), each(0, 1)])
  expect counts(report) == (0, 64, 0, 2936) and blame(report) == [0, 0]
  expect report.bottleneck() == 1
}

test "it looks past stages that are waiting too, but no further" {
  report = stuck_job([8ms, 4ms, 80ms, 2ms], [percent(10), percent(10)])
  expect report.bottleneck() == 2 and blame(report) == [0, 0, 0, 0]
}

test "a job's busiest stage is still named if it only waits for a moment at a time" {
  var job = stages([80ms, 8ms])
  job[0].importance = 10
  var simulation = Simulation.new([job], kinds: [:batch])
  offer_at_once(edit simulation, 0, 3000)
  simulation.run_for(1s)
  while simulation.now <= 60s {
    expect simulation.report(0).bottleneck() == 0
    simulation.run_for(1ms)
  }
}

// The first stage is busy for 10 ms, and then its output stays full.
test "the wait has to be longer than the busy time, and only a batch job's counts" {
  kind = each(PipelineKind.all)
  var line = stages([10ms, 1h], capacity: 1)
  line[0].minimum = percent(100)
  var simulation = Simulation.new([stages([1h]), line], kinds: [:borrowing, kind])
  for pipeline in 0..2 { simulation.offer(pipeline, 0) }
  simulation.run_for(20ms)
  expect simulation.report(1).bottleneck() == 0
  simulation.run_for(1us)
  expect simulation.report(1).bottleneck() == Int(kind == :batch)
}
