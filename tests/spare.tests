// A stage that leaves some of its minimum unused isn't what's holding its pipeline up.

import shares { Importance, PipelineKind, Report, Share, Simulation, percent }
import ./tape { blame, play, play_clumps, stages }
import ./trial { few_drops }

fn beside_rival(minimum: Share, kind: PipelineKind = :plain, rival: Importance = 5) -> Simulation {
  var tape = stages([28ms, 4ms, 4ms])
  tape[0].minimum = minimum
  Simulation.new([tape, stages([32ms], importances: [rival])], kinds: [kind, kind])
}

fn expect_later_stages_blamed(report: Report, dropped: Int) {
  expect report.dropped == dropped and blame(report)[1..].sum() * 10 >= dropped * 9
  expect report.bottleneck() is some(1 | 2)
}

test "the stages that a rival starves are named, and not one with time to spare" {
  (minimum, dropped) = each((75, 1213), (65, 495))
  var simulation = beside_rival(percent(minimum))
  play(edit simulation, 3000, tapes: 2)
  expect_later_stages_blamed(simulation.report(0), dropped)
}

test "so they are if the tapes borrow" {
  var simulation = beside_rival(percent(75), :borrowing, rival: 10)
  play(edit simulation, 3000, tapes: 2)
  expect_later_stages_blamed(simulation.report(0), dropped: 1799)
}

test "so they are if it's the unused minimum that starves them" {
  var tape = stages([20ms, 8ms, 8ms])
  tape[0].minimum = percent(70)
  var simulation = Simulation.new([tape])
  play(edit simulation, 3000)
  expect_later_stages_blamed(simulation.report(0), dropped: 693)
}

test "a starved stage is blamed until it's given more than it can use" {
  var simulation = beside_rival(0)
  play(edit simulation, 1500, tapes: 2)
  expect blame(simulation.report(0)) == [578, 0, 0]

  simulation.set_minimum(0, 0, percent(75))
  play(edit simulation, 1500, tapes: 2)
  report = simulation.report(0)
  expect report.dropped == 578 + 621 and blame(report)[1..].sum() * 10 >= 621 * 9
}

test "it's blamed again soon after that minimum is lowered" {
  var simulation = beside_rival(percent(75))
  play(edit simulation, 1500, tapes: 2)
  before = simulation.report(0)

  simulation.set_minimum(0, 0, percent(each(0, 30)))
  play(edit simulation, 1500, tapes: 2)
  after = simulation.report(0)
  expect after.dropped - before.dropped > 400
  expect blame(after)[1..].sum() - blame(before)[1..].sum() <= few_drops()
}

test "a stage whose minimum is too small to save it from a rival is still blamed" {
  var tape = stages([4ms, 20ms, 4ms], importances: [10, 1, 10])
  tape[1].minimum = each(1, percent(10), percent(30))
  kind = each(PipelineKind.plain, PipelineKind.borrowing)
  var simulation = Simulation.new([stages([200ms], importances: [10]), tape], kinds: [kind, kind])
  play(edit simulation, 1500, tapes: 2)
  report = simulation.report(1)
  expect report.dropped > 0 and blame(report) == [0, report.dropped, 0]
}

test "a first stage that only waits for input is still blamed for clumps that overflow it" {
  var tape = stages([4ms, 4ms], capacity: 100)
  tape[0].capacity = 8
  tape[0].minimum = percent(50)
  var simulation = Simulation.new([tape])
  play_clumps(edit simulation, 100, size: 10)
  expect blame(simulation.report(0)) == [200, 0]
}

test "a stage with time to spare is passed over, unless it's the costliest in an overload" {
  (second_cost, blamed) = each((6ms, [0, 949]), (20ms, [2340, 0]))
  var tape = stages([30ms, second_cost])
  tape[0].minimum = percent(90)
  var simulation = Simulation.new([tape])
  play(edit simulation, 3000)
  expect simulation.report(0).dropped == blamed.sum() and blame(simulation.report(0)) == blamed
}
