// Input that comes in regular clumps needs more room than steady input does.

import random
import shares { Capacity, Simulation }
import ./tape { play_clumps, stages }
import ./trial { Trial, advised_for_clumps, draw, droppers }

// What a tape at 90% has dropped after two minutes, and after ten.
fn losses(capacity: Capacity) -> (Int, Int) {
  var simulation = Simulation.new([stages([36ms], capacity: capacity)])
  play_clumps(edit simulation, 100, size: 30)
  early = simulation.report(0).dropped
  play_clumps(edit simulation, 400, size: 30)
  (early, simulation.report(0).dropped)
}

test "a tape in clumps keeps losing frames with room for one clump, and stops with room for two" {
  expect losses(32) == (74, 174) and losses(60) == (32, 32)
}

test "it stops with the room that README.md advises" {
  (early, late) = losses(advised_for_clumps(30))
  expect late == early
}

// Only the first queue has the extra room. The video's hard frames come first, if it has any.
test "any video in clumps that has that room stops losing within two minutes" (seed: u32) {
  set_time_limit(120s)
  var rng = random.new(~seed)
  size = rng.between(2, 100)
  load = if rng.chance(0.8) { 90 } else { rng.between(50, 90) }
  var video = Trial { ..draw(:video, seed, load), kind: each(droppers) }
  video.parts[0].capacity = advised_for_clumps(size)
  if rng.chance(0.5) { video = video.without_hard_frames() }
  gap = if rng.chance(0.7) { 0s } else { rng.below(40_000) * 1us }

  var simulation = video.start()
  latest_loss = play_clumps(edit simulation, (video.steady_from + 5000).ceil_div(size), size, gap)
  expect (latest_loss else 0) < video.steady_from + 3000
}
