// A stage that no longer needs its time mustn't keep it from another pipeline.

import random
import shares { Capacity, Importance, Simulation, Stage }
import ./tape { stages }

const hard = 0
const easy = 1

// A lone stage that gets an item in each `gap`. Hard ones need 90% of the processor, and easy 1%.
data Job { gap: Duration, capacity: Capacity, importance: Importance = 10 }

fn job_cost(item: Int, gap: Duration) -> Duration {
  gap * (if item == hard { 90 } else { 1 }) / 100
}

// Gives the job hard items, beside a video pipeline that hasn't started yet and will need 80%.
fn Job.work_hard(self) -> Simulation {
  job = Stage { name: "job", capacity: @capacity, cost: job_cost(_, @gap), importance: @importance }
  var simulation = Simulation.new([[job], stages([4ms, 24ms, 4ms])])
  for _ in 0..8 * @capacity {
    simulation.offer(0, hard)
    simulation.run_for(@gap)
  }

  simulation
}

test "video loses nothing to a job that has finished" {
  var simulation = Job { gap: 1m, capacity: 8, importance: each(5, 10) }.work_hard()
  while simulation.report(0).inside > 0 { simulation.run_for(1s) }

  for frame in 0..3000 {
    simulation.offer(1, frame)
    simulation.run_for(40ms)
  }

  expect simulation.report(1).dropped == 0
}

// The job goes on with easy items, and once its hard ones have left, two minutes of video play.
// Returns how many frames are lost after the first 40 seconds.
fn Job.late_losses(self) -> Int {
  var simulation = @work_hard()
  accepted = simulation.report(0).entered - simulation.report(0).dropped
  while simulation.report(0).finished < accepted {
    simulation.offer(0, easy)
    simulation.run_for(@gap)
  }

  start = simulation.now
  var item_due = start, losses = 0
  for frame in 0..3000 {
    frame_due = start + frame * 40ms
    while item_due <= frame_due {
      simulation.run_for(item_due - simulation.now)
      simulation.offer(0, easy)
      item_due += @gap
    }

    simulation.run_for(frame_due - simulation.now)
    if not simulation.offer(1, frame) and frame >= 1000 { losses += 1 }
  }

  losses
}

test "nor for long to a job that has become easy, even if an item comes at each adjustment" {
  expect Job { gap: each(32ms, 40ms), capacity: 10_000 }.late_losses() == 0
}

// Half of the gaps are powers of two, which keep in step with the adjustments.
test "nor for long to any job that has become easy" (seed: u32, importance: Importance) {
  var rng = random.new(seed)
  gap_bits = rng.between(2, 14)
  gap = (1 << gap_bits) * if rng.chance(0.5) { 1ms } else { rng.between(1000, 2000) * 1us }

  // Slower jobs get shorter queues, so that their hard items take less than an hour.
  capacity: Capacity = 1 << rng.between(3, 17 - gap_bits)
  expect Job { gap, capacity, importance }.late_losses() == 0
}
