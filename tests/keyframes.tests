// A stage's keyframes mustn't make it look costlier than it is, even when drops fall into step with
// them, so that for a while only they get in, or only some of them do.

import shares { PipelineKind, Report, Simulation, Stage }
import ./expectations { expect_mostly_blamed, expect_named }
import ./tape { after_video, blame, greedy_rival, keyframe_cost, play, stages }
import ./trial { droppers, few_drops }

// Four minutes of video, by default.
fn report_of(take tape: List<Stage>, frames: Int = 6000, kind: PipelineKind = :plain) -> Report {
  after_video([tape], frames, [kind]).report(0)
}

// One stage with regular keyframes, from frame 0.
fn keyed(gap: Int, keyframe: Duration, ordinary: Duration = 1ms) -> List<Stage> {
  [Stage { name: "keyed", capacity: 32, cost: keyframe_cost(_, gap, keyframe, ordinary, 0) }]
}

// A tape whose second stage is starved by a rival. Its first averages 12 ms.
fn starved_after_keyframes(last_cost: Duration) -> Report {
  var starved = keyed(25, 156ms, ordinary: 6ms) + stages([8ms, last_cost], importances: [1, 10])
  starved[0].importance = 10
  after_video([starved, greedy_rival()]).report(0)
}

test "costly keyframes don't take the blame from a starved stage" {
  expect_named(starved_after_keyframes(last_cost: 12ms), 1, dropped: 2092)
}

test "nor do they when the starved pipeline needs 90% of the processor" {
  expect starved_after_keyframes(last_cost: 16ms).bottleneck() == 1
}

// A tape whose first two stages cost 4 ms, except for the second one's keyframes.
fn keyed_in_middle(gap: Int, keyframe: Duration, last_cost: Duration) -> Report {
  report_of(stages([4ms]) + keyed(gap, keyframe, ordinary: 4ms) + stages([last_cost]))
}

test "keyframes don't put a stage that averages 12 ms ahead of one that costs 32" {
  expect_named(keyed_in_middle(50, 400ms, last_cost: 32ms), 2, dropped: 1155)
}

test "a stage is named if its keyframes make it the costliest" {
  expect_mostly_blamed(keyed_in_middle(50, 1804ms, last_cost: 32ms), 1)
}

test "or if they stall a pipeline whose work would fit" {
  expect_mostly_blamed(keyed_in_middle(each(500, 1000), 5s, last_cost: 20ms), 1)
}

test "a keyframe in every three frames doesn't put the cheapest stage first" {
  report = report_of(stages([21ms, 22ms, 14ms]) + keyed(3, 31ms))
  expect report.dropped == 2453 and report.bottleneck() is some(0 | 1)
}

test "nor does one in every two, in a borrowing tape" {
  report = report_of(stages([36ms, 11ms, 11ms]) + keyed(2, 41ms), kind: :borrowing)
  expect report.dropped == 2908 and report.bottleneck() == 0
}

test "nor do keyframes that are as far apart as the queue is long, even after an hour" {
  (frames, dropped) = each((6000, 146), (90_000, 2114))
  report = report_of(keyed(32, 431ms) + stages([31ms]), frames)
  expect report.dropped == dropped and report.bottleneck() == 1
}

test "nor do they if the costly stage is the more important" {
  report = report_of(keyed(32, 311ms) + stages([34ms], importances: [8]))
  expect report.dropped == 97 and report.bottleneck() == 1
}

test "keyframes that stall a tape that would fit are still blamed, even if half are dropped" {
  report = report_of(keyed(32, 431ms) + stages([20ms]))
  expect report.dropped > 0 and blame(report) == [report.dropped, 0]
}

fn keyed_until_hard(frame: Int) -> Duration {
  if frame < 1000 { keyframe_cost(frame, 2, 50ms, ordinary: 1ms, first: 0) } else { 50ms }
}

// The tape needs just twice the processor then, so only every second frame gets in.
test "hard footage is blamed even if all that gets in of it is where keyframes were due" {
  hard: List<Stage> = [Stage { name: "hard", capacity: 8, cost: keyed_until_hard }]
  var simulation = Simulation.new([stages([30ms], capacity: 8) + hard], kinds: [each(droppers)])
  play(edit simulation, 1040)
  before = simulation.report(0)

  play(edit simulation, 6000 - 1040)
  after = simulation.report(0)
  expect after.dropped > 2000 and blame(after)[0] - blame(before)[0] <= few_drops()
}

// It averages 10 ms.
fn layered_cost(frame: Int) -> Duration {
  if frame % 12 == 0 { 70ms } else if frame % 3 == 0 { 10ms } else { 2500us }
}

test "a keyframe isn't taken for one of the lesser ones that come more often" {
  layered: List<Stage> = [Stage { name: "layered", capacity: 32, cost: layered_cost }]
  expect_mostly_blamed(report_of(layered + stages([20ms, 16ms])), 1)
}

// Its shares are small whenever it has caught up, which is when each keyframe gets in.
test "keyframes that are dropped unseen still count in a tape that has been running on loans" {
  keyed_stage = Stage {
    name: "keyed",
    capacity: 28,
    cost: keyframe_cost(_, 36, 652_016us, 560us, 12),
    importance: 1,
  }

  report =
    report_of(stages([28_544us], importances: [10], capacity: 8) + [keyed_stage], kind: :borrowing)
  expect report.dropped == 166 and blame(report)[0] * 10 >= report.dropped * 9
}
