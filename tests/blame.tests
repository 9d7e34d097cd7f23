// Lost input has to be blamed on the stage that the user should look at. Bursts, keyframes and
// stages with time to spare have files of their own.

import shares { Report, Simulation, Stage, percent }
import ./expectations { expect_mostly_blamed, expect_named }
import ./overload { Start, draw_overload }
import ./tape { after_video, blame, greedy_rival, play, play_clumps, stage, stages }
import ./trial { Part, Trial, droppers, few_drops }

test "a costly last stage is named, and not an unimportant one before it" {
  report = after_video([stages([2ms, 13ms, 48ms], importances: [10, 2, 5], capacity: 8)]).report(0)
  expect_named(report, 2, dropped: 1089)
}

test "a costly stage is named, and not an unimportant one after it" {
  report = after_video([stages([7ms, 50ms, 19ms], importances: [10, 5, 1])]).report(0)
  expect_named(report, 1, dropped: 1378)
}

test "the costliest of five stages is named" {
  tape = stages([5ms, 6ms, 6ms, 6ms, 61ms], importances: [4, 2, 4, 5, 10], capacity: 8)
  expect_named(after_video([tape]).report(0), 4, dropped: 1557)
}

test "a costly stage is named when it keeps up by starving the first" {
  report = after_video([stages([12ms, 4ms, 34ms], importances: [1, 5, 10], capacity: 16)]).report(0)
  expect_named(report, 2, dropped: 599)
}

test "of two stages that tie for the costliest, the first is blamed, whatever its importance" {
  (importance, dropped) = each((5, 1084), (1, 1090), (10, 1081))
  report = after_video([stages([4ms, 30ms, 30ms], importances: [5, importance, 5])]).report(0)
  expect report.dropped == dropped and blame(report) == [0, dropped, 0]
}

fn indexing_cost(frame: Int) -> Duration {
  if 2000 <= frame < 2500 { 55ms } else { 4ms }
}

test "the stage that was costliest at the time is named, and not the busiest in all" {
  var tape = stages([2ms, 19ms, 4ms], importances: [10, 2, 5], capacity: 8)
  tape[2].cost = indexing_cost
  report = after_video([tape]).report(0)
  expect_named(report, 2, dropped: 241)
  expect report.stages[1].busy > report.stages[2].busy
}

test "a stage that another pipeline starves is named, if its own pipeline would fit" {
  starved = stages([12ms, 8ms, 12ms], importances: [10, 1, 10])
  expect_named(after_video([starved, greedy_rival()]).report(0), 1, dropped: 2037)
}

test "a stage whose low importance causes the loss may get no blame" {
  (importance, dropped) = each((10, 0), (1, 655))
  tape = stages([17ms, 1ms, 1ms, 4ms], importances: [10, importance, 10, 10])
  report = after_video([tape, stages([52ms], importances: [10])]).report(0)
  expect report.dropped == dropped and blame(report) == [dropped, 0, 0, 0]
}

test "the costliest stage is named before any frame has reached it" {
  tape = stages([2s, 2s, 2s, 2s, 2500ms], importances: [10; 5])
  report = after_video([tape]).report(0)
  expect report.stages[4].busy == 0s
  expect blame(report) == [0, 0, 0, 0, report.dropped] and report.bottleneck() == 4
}

fn changing_cost(frame: Int, first: Duration, rest: Duration) -> Duration {
  if frame == 0 { first } else { rest }
}

test "a stage that has finished a hard frame isn't blamed while it waits for the next" {
  var tape = stages([0s, 0s], importances: [1, 10], capacity: 8)
  tape[0].cost = changing_cost(_, 1ms, 5s)
  tape[1].cost = changing_cost(_, 6s, 1ms)
  tape[1].minimum = percent(90)

  var simulation = Simulation.new([tape])
  play(edit simulation, 180)
  before = simulation.report(0)
  expect before.finished == 1

  play(edit simulation, 820)
  expect blame(simulation.report(0))[1] == blame(before)[1]
}

test "slow, costly items that have all left don't take the blame from video" {
  var tape = stages([2ms, 13ms, 48ms], capacity: 8)
  tape[0].cost = changing_cost(_, 30s, 2ms)
  var simulation = Simulation.new([tape])
  for _ in 0..40 {
    simulation.offer(0, 0)
    simulation.run_for(1m)
  }

  simulation.run_for(1h)
  expect simulation.report(0).finished == 40

  play(edit simulation, 250)
  report = simulation.report(0)
  expect report.dropped - blame(report)[2] <= few_drops() and report.bottleneck() == 2
}

fn hard_start_cost(frame: Int) -> Duration {
  if frame < 24 { 100ms } else { 4ms }
}

test "a starved stage is blamed even while old, hard footage is stuck behind it" {
  var starved = stages([30ms, 4ms], importances: [1, 10])
  starved[1].cost = hard_start_cost
  hog = stage(120ms, minimum: percent(90))
  expect_named(after_video([starved, [hog]]).report(0), 0, dropped: 2774)
}

test "a starved stage is blamed until its pipeline's own work is more than the processor" {
  (extra, named) = each((0us, 1), (1us, 2))
  starved = stages([12ms, 8ms, 20ms + extra], importances: [10, 1, 10])
  report = after_video([greedy_rival(), starved]).report(1)
  expect report.dropped > 0 and blame(report)[named] == report.dropped
}

test "frames that keep coming in clumps are an overload, and not a burst" {
  var simulation =
    Simulation.new([stages([12ms, 4ms, 34ms], importances: [1, 5, 10], capacity: 16)])
  play_clumps(edit simulation, 300, size: 10)
  expect_mostly_blamed(simulation.report(0), 2)
}

test "so are clumps that take a while to come in" {
  var simulation = Simulation.new([stages([12ms, 4ms, 48ms], importances: [1, 5, 10])])
  play_clumps(edit simulation, 120, size: 25, gap: each(6ms, 10ms, 16ms))
  report = simulation.report(0)
  expect report.bottleneck() == 2 and blame(report)[2] * 10 >= report.dropped * 9
}

fn listed_cost(frame: Int) -> Duration { [1h, 2h][frame] }

test "a dropped item's cost isn't asked for" {
  report = after_video([[Stage { name: "stage", capacity: 2, cost: listed_cost }]]).report(0)
  expect blame(report) == [2998]
}

type TooMuch = Int where 110 <= it <= 400

// test/blame.stet draws many more, and of other shapes, but always the same ones.
test "any video that's too much blames its clearly costliest stage" (
  seed: u32,
  load: TooMuch,
  start: Start,
) {
  var drawn = draw_overload(:video, start, seed, load)
  drawn.trial.kind = each(droppers)
  outcome = drawn.outcome()
  expect outcome.judged > 0 and outcome.elsewhere <= few_drops()
  if start == :cold { expect outcome.report.bottleneck() == drawn.costliest }
}

type FarTooMuch = Int where 125 <= it <= 400
type Clump = Int where 1 <= it <= 100
type GapMicros = Int where 0 <= it <= 40_000

test "so does any that comes in regular clumps, which its first queue can hold" (
  seed: u32,
  load: FarTooMuch,
  size: Clump,
  gap_us: GapMicros,
) {
  var drawn = draw_overload(:video, :cold, seed, load)
  drawn.trial.kind = each(droppers)
  drawn.trial.parts[0].capacity += size
  var simulation = drawn.trial.start()
  play_clumps(edit simulation, 5000 / size, size, gap_us * 1us)
  expect_mostly_blamed(simulation.report(0), drawn.costliest)
}

type Length = Int where 24 <= it <= 500

test "hard footage keeps its costliest stage to blame until it has left" (
  seed: u32,
  load: TooMuch,
  length: Length,
) {
  drawn = draw_overload(:video, :cold, seed, load)
  parts = drawn.trial.parts.map(part => Part { ..part, hard_cost: part.cost, cost: 5ms })
  video = Trial { parts, kind: each(droppers), hard_from: 0, steady_from: length }
  var simulation = video.start()
  play(edit simulation, length)

  accepted = length - simulation.report(0).dropped
  while simulation.report(0).finished < accepted { play(edit simulation, 1) }

  report = simulation.report(0)
  expect report.dropped - blame(report)[drawn.costliest] <= few_drops()
}
