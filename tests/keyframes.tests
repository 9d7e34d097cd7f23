// Drops can fall into step with regular keyframes, so that for a while only they get in, or only
// some of them do. That mustn't make their stage look like the costliest.

import shares { PipelineKind, Report, Simulation, Stage }
import ./tape { after_video, blame, play, stages }
import ./trial { droppers }

fn keyed_cost(frame: Int, gap: Int, keyframe: Duration) -> Duration {
  if frame % gap == 0 { keyframe } else { 1ms }
}

// Four minutes of video, by default.
fn report_of(take tape: List<Stage>, frames: Int = 6000, kind: PipelineKind = :plain) -> Report {
  after_video([tape], frames, [kind]).report(0)
}

fn keyed(gap: Int, keyframe: Duration) -> List<Stage> {
  [Stage { name: "keyed", capacity: 32, cost: keyed_cost(_, gap, keyframe) }]
}

test "a keyframe in every three frames doesn't put the cheapest stage first" {
  report = report_of(stages([21ms, 22ms, 14ms]) + keyed(3, 31ms))
  expect report.dropped == 2453 and report.bottleneck() is some(0 | 1)
}

test "nor does one in every two, in a borrowing tape" {
  report = report_of(stages([36ms, 11ms, 11ms]) + keyed(2, 41ms), kind: :borrowing)
  expect report.dropped == 2908 and report.bottleneck() == 0
}

test "nor do keyframes that are as far apart as the queue is long, even after an hour" {
  (frames, dropped) = each((6000, 146), (90_000, 2114))
  report = report_of(keyed(32, 431ms) + stages([31ms]), frames)
  expect report.dropped == dropped and report.bottleneck() == 1
}

test "nor do they if the costly stage is the more important" {
  report = report_of(keyed(32, 311ms) + stages([34ms], importances: [8]))
  expect report.dropped == 97 and report.bottleneck() == 1
}

test "keyframes that stall a tape that would fit are still blamed, even if half are dropped" {
  report = report_of(keyed(32, 431ms) + stages([20ms]))
  expect report.dropped > 0 and blame(report) == [report.dropped, 0]
}

fn keyed_until_hard(frame: Int) -> Duration {
  if frame < 1000 { keyed_cost(frame, 2, 50ms) } else { 50ms }
}

// The tape needs just twice the processor then, so only every second frame gets in.
test "hard footage is blamed even if all that gets in of it is where keyframes were due" {
  hard: List<Stage> = [Stage { name: "hard", capacity: 8, cost: keyed_until_hard }]
  var simulation = Simulation.new([stages([30ms], capacity: 8) + hard], kinds: [each(droppers)])
  play(edit simulation, 1040)
  before = simulation.report(0)

  play(edit simulation, 6000 - 1040)
  after = simulation.report(0)
  expect after.dropped > 2000 and blame(after)[0] - blame(before)[0] <= 24
}

// It averages 10 ms.
fn layered_cost(frame: Int) -> Duration {
  if frame % 12 == 0 { 70ms } else if frame % 3 == 0 { 10ms } else { 2500us }
}

test "a keyframe isn't taken for one of the lesser ones that come more often" {
  layered: List<Stage> = [Stage { name: "layered", capacity: 32, cost: layered_cost }]
  report = report_of(layered + stages([20ms, 16ms]))
  expect report.dropped > 0 and blame(report)[1] * 10 >= report.dropped * 9
}

fn late_keyed_cost(frame: Int) -> Duration {
  if frame % 36 == 12 { 652_016us } else { 560us }
}

// Its shares are small whenever it has caught up, which is when each keyframe gets in.
test "keyframes that are dropped unseen still count in a tape that has been running on loans" {
  keyed_stage = Stage { name: "keyed", capacity: 28, cost: late_keyed_cost, importance: 1 }
  report =
    report_of(stages([28_544us], importances: [10], capacity: 8) + [keyed_stage], kind: :borrowing)
  expect report.dropped == 166 and blame(report)[0] * 10 >= report.dropped * 9
}
