// A single burst that overflows the first queue says nothing about the later stages.

import random
import shares { Simulation }
import ./tape { blame, offer_at_once, play_tape, stages }
import ./trial { Trial, draw, droppers }

test "a burst is blamed on the first stage while later queues are high from a cold start" {
  (capacity, frames, dropped) = each((1000, 1500, 82), (32, 75, 84))
  var simulation = Simulation.new([stages([4ms]) + stages([20ms, 4ms], capacity: capacity)])
  play_tape(edit simulation, frames)
  before = simulation.report(0)
  expect before.dropped == 0 and before.stages[1].queued * 2 > capacity

  offer_at_once(edit simulation, 0, 100)
  expect blame(simulation.report(0)) == [dropped, 0, 0]

  play_tape(edit simulation, 3000 - frames)
  expect blame(simulation.report(0))[1..] == [0, 0]
}

// Plays some of a video, whose frames come `batch` at a time.
fn play_batches(edit simulation: Simulation, frames: Int, batch: Int) {
  for _ in 0..frames / batch {
    offer_at_once(edit simulation, 0, batch)
    simulation.run_for(40ms * batch)
  }
}

type Fitting = Int where 50 <= it <= 90

// The queues are at their highest soon after a cold start, and long ones stay so for longer.
test "in any video that has lost nothing, a single burst is blamed on the first stage" (
  seed: u32,
  load: Fitting,
) {
  var rng = random.new(~seed)
  var video = Trial { ..draw(each(:video, :long), seed, load), hard_from: 0, steady_from: 0 }
  video.run_as = each(droppers)
  batch = each(1, 5)
  var simulation = video.start()
  play_batches(edit simulation, rng.between(25, 8 * video.parts.sum(part => part.capacity)), batch)

  var undisturbed = copy simulation
  play_batches(edit undisturbed, 2 * batch, batch)
  if undisturbed.report(0).dropped > 0 { return }

  // It comes at once, or within a tenth of a second.
  size = video.parts[0].capacity + rng.between(1, 100)
  gap = [0s, 100ms / size][rng.below(2)]
  for item in 0..size {
    simulation.offer(0, item)
    simulation.run_for(gap)
  }

  // The frame after it may be lost too.
  simulation.offer(0, 0)
  report = simulation.report(0)
  expect blame(report)[0] == report.dropped
}
