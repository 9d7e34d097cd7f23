// Input that comes in regular batches needs more room than steady input does.

import shares { Capacity, Simulation }
import ./tape { play_batches, stages }
import ./trial { advised_for_batches }

// What a tape at 90% has dropped after two minutes, and after ten.
fn losses(capacity: Capacity) -> (Int, Int) {
  var simulation = Simulation.new([stages([36ms], capacity: capacity)])
  play_batches(edit simulation, 100, size: 30)
  early = simulation.report(0).dropped
  play_batches(edit simulation, 400, size: 30)
  (early, simulation.report(0).dropped)
}

test "a tape in batches keeps losing frames with room for one batch, and stops with room for two" {
  expect losses(32) == (74, 174) and losses(60) == (32, 32)
}

test "it stops with the room that README.md advises" {
  (early, late) = losses(advised_for_batches(30))
  expect late == early
}
