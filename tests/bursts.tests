// A single burst that overflows the first queue says nothing about the later stages.

import shares { Simulation }
import ./tape { blame, offer_at_once, play_tape, stages }

test "a burst is blamed on the first stage while later queues are high from a cold start" {
  (capacity, frames, dropped) = each((1000, 1500, 82), (32, 75, 84))
  var simulation = Simulation.new([stages([4ms]) + stages([20ms, 4ms], capacity: capacity)])
  play_tape(edit simulation, frames)
  before = simulation.report(0)
  expect before.dropped == 0 and before.stages[1].queued * 2 > capacity

  offer_at_once(edit simulation, 0, 100)
  expect blame(simulation.report(0)) == [dropped, 0, 0]

  play_tape(edit simulation, 3000 - frames)
  expect blame(simulation.report(0))[1..] == [0, 0]
}
