// Drops can fall into step with regular keyframes, so that for a while only they get in, or only
// some of them do. That mustn't make their stage look like the costliest.

import shares { PipelineKind, Report, Simulation, Stage }
import ./tape { play_tape, stages }

fn keyed_cost(frame: Int, gap: Int, keyframe: Duration) -> Duration {
  if frame % gap == 0 { keyframe } else { 1ms }
}

fn keyed(gap: Int, keyframe: Duration) -> List<Stage> {
  [Stage { name: "keyed", capacity: 32, cost: keyed_cost(_, gap, keyframe) }]
}

fn play(take tape: List<Stage>, frames: Int = 6000, kind: PipelineKind = :plain) -> Report {
  var simulation = Simulation.new([tape], kinds: [kind])
  play_tape(edit simulation, frames)
  simulation.report(0)
}

test "a keyframe in every three frames doesn't put the cheapest stage first" {
  report = play(stages([21ms, 22ms, 14ms]) + keyed(3, 31ms))
  expect report.dropped == 2453 and report.bottleneck() is some(0 | 1)
}

test "nor does one in every two, in a borrowing tape" {
  report = play(stages([36ms, 11ms, 11ms]) + keyed(2, 41ms), kind: :borrowing)
  expect report.dropped == 2908 and report.bottleneck() == 0
}

test "nor do keyframes that are as far apart as the queue is long, even after an hour" {
  (frames, dropped) = each((6000, 146), (90_000, 2114))
  report = play(keyed(32, 431ms) + stages([31ms]), frames)
  expect report.dropped == dropped and report.bottleneck() == 1
}

test "nor do they if the costly stage is the more important" {
  report = play(keyed(32, 311ms) + stages([34ms], importance: 8))
  expect report.dropped == 97 and report.bottleneck() == 1
}
