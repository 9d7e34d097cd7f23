// A single burst that overflows the first queue says nothing about the later stages.

import random
import shares { Simulation, percent }
import ./tape { after_video, blame, greedy_rival, offer_at_once, play, play_clumps, stages }
import ./trial { draw, droppers }

test "a burst after two minutes of video is blamed on the first stage" {
  var simulation = after_video([stages([1ms, 20ms], capacity: 16)])
  for frame in 3000..3030 { simulation.offer(0, frame) }
  expect simulation.report(0).dropped == 17 and blame(simulation.report(0)) == [17, 0]
}

test "a burst is still blamed on the first stage after an overload has ended" {
  var simulation = after_video([stages([2ms, 13ms, 48ms], importances: [10, 2, 5], capacity: 8)])

  // The input either stops, or slows down until it fits.
  has_stopped = each(true, false)
  for frame in 0..50 {
    if not has_stopped { simulation.offer(0, frame) }
    simulation.run_for(100ms)
  }

  before = simulation.report(0)
  for frame in 0..30 { simulation.offer(0, frame) }
  after = simulation.report(0)
  expect after.dropped >= before.dropped + 22 and blame(after)[1..] == blame(before)[1..]
}

test "a burst is blamed on the first stage while later queues are high from a cold start" {
  (capacity, frames, dropped) = each((1000, 1500, 82), (32, 75, 84))
  var simulation = Simulation.new([stages([4ms]) + stages([20ms, 4ms], capacity: capacity)])
  play(edit simulation, frames)
  before = simulation.report(0)
  expect before.dropped == 0 and before.stages[1].queued * 2 > capacity

  offer_at_once(edit simulation, 0, 100)
  expect blame(simulation.report(0)) == [dropped, 0, 0]

  play(edit simulation, 3000 - frames)
  expect blame(simulation.report(0))[1..] == [0, 0]
}

test "a burst is blamed on a first stage that has time to spare, even if a later queue is full" {
  var line = stages([4ms]) + stages([10s], capacity: 8)
  line[0].minimum = percent(50)
  var simulation = Simulation.new([line])
  offer_at_once(edit simulation, 0, 8)
  simulation.run_for(1s)
  expect simulation.report(0).stages.map(stage => stage.queued) == [0, 8]

  offer_at_once(edit simulation, 0, 40)
  expect simulation.report(0).dropped == 8 and blame(simulation.report(0)) == [8, 0]
}

type Fitting = Int where 50 <= it <= 90

// The queues are at their highest soon after a cold start, and long ones stay so for longer.
test "in any video that has lost nothing, a single burst is blamed on the first stage" (
  seed: u32,
  load: Fitting,
) {
  var rng = random.new(~seed)
  var video = draw(each(:video, :long), seed, load).without_hard_frames()
  video.kind = each(droppers)
  clump = each(1, 5)
  var simulation = video.start()
  frames = rng.between(25, 8 * video.parts.sum(part => part.capacity))
  play_clumps(edit simulation, frames / clump, clump)

  var undisturbed = copy simulation
  play_clumps(edit undisturbed, 2, clump)
  if undisturbed.report(0).dropped > 0 { return }

  // It comes at once, or within a tenth of a second.
  size = video.parts[0].capacity + rng.between(1, 100)
  gap = [0s, 100ms / size][rng.below(2)]
  for item in 0..size {
    simulation.offer(0, item)
    simulation.run_for(gap)
  }

  // The frame after it may be lost too.
  simulation.offer(0, 0)
  report = simulation.report(0)
  expect blame(report)[0] == report.dropped
}

type AnyFitting = Int where 0 <= it <= 100
type Burst = Int where 0 <= it <= 1000

test "in any video that fits, a burst isn't blamed on a later stage that's keeping up" (
  seed: u32,
  load: AnyFitting,
  frames: u8,
  burst: Burst,
) {
  var video = draw(:video, seed, load).without_hard_frames()
  video.kind = each(droppers)
  var simulation = video.start()
  play(edit simulation, frames)

  // The burst may also cause the loss of some of the frames after it.
  for sent in 0..burst + 50 {
    before = simulation.report(0).stages
    simulation.offer(0, frames + sent)
    for at, after in simulation.report(0).stages {
      if at > 0 and after.queued * 2 <= after.capacity { expect after.blamed == before[at].blamed }
    }

    if sent >= burst { simulation.run_for(40ms) }
  }
}

// A tape whose second stage is starved once the rival is offered frames too.
fn beside_rival() -> Simulation {
  tape = stages([12ms, 8ms, 12ms], importances: [10, 1, 10], capacity: 64)
  Simulation.new([tape, greedy_rival()])
}

test "a burst takes no blame from a stage that's already causing losses" {
  var simulation = beside_rival()
  play(edit simulation, 1500, tapes: 2)
  offer_at_once(edit simulation, 0, 100)
  play(edit simulation, 1500, tapes: 2)
  report = simulation.report(0)
  expect report.dropped > 0 and blame(report) == [0, report.dropped, 0]
}

test "a burst accounts for no more drops than it had items, and for none much later" {
  (items, calm_frames, most) = each((100, 0, 100), (40, 250, 0))
  var simulation = beside_rival()
  play(edit simulation, 3000)
  offer_at_once(edit simulation, 0, items)
  play(edit simulation, calm_frames)
  play(edit simulation, 1500, tapes: 2)
  report = simulation.report(0)
  expect report.dropped > 500 and blame(report)[0] <= most and blame(report)[2] == 0
}

// The largest overflow the first queue once, before its stage has any share to speak of.
test "regular clumps aren't bursts, so they take no blame from a starved stage" {
  (clump, at_start) = each((2, 0), (10, 0), (30, 2))
  var simulation = beside_rival()
  for frame in 0..3000 {
    if frame % clump == 0 { offer_at_once(edit simulation, 0, clump) }
    simulation.offer(1, frame)
    simulation.run_for(40ms)
  }

  report = simulation.report(0)
  expect report.dropped > 500 and blame(report) == [at_start, report.dropped - at_start, 0]
}
