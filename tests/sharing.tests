// A stage that no longer needs its time mustn't keep it from another pipeline.

import shares { Capacity, Importance, Simulation, Stage, fixed_cost }

const hard = 0

// A lone stage that gets an item in each `gap`. Hard ones need 90% of the processor, and others 1%.
data Job { gap: Duration, capacity: Capacity, importance: Importance = 10 }

fn job_cost(item: Int, gap: Duration) -> Duration {
  gap * (if item == hard { 90 } else { 1 }) / 100
}

// Gives the job hard items, beside a video pipeline that hasn't started yet and will need 80%.
fn Job.work_hard(self) -> Simulation {
  job = Stage { name: "job", capacity: @capacity, cost: job_cost(_, @gap), importance: @importance }
  video =
    [4ms, 24ms, 4ms].map(cost => Stage { name: "video", capacity: 32, cost: fixed_cost(_, cost) })

  var simulation = Simulation.new([[job], video])
  for _ in 0..8 * @capacity {
    simulation.offer(0, hard)
    simulation.run_for(@gap)
  }

  simulation
}

test "video loses nothing to a job that has finished" {
  var simulation = Job { gap: 1m, capacity: 8, importance: each(5, 10) }.work_hard()
  while simulation.report(0).inside > 0 { simulation.run_for(1s) }

  for frame in 0..3000 {
    simulation.offer(1, frame)
    simulation.run_for(40ms)
  }

  expect simulation.report(1).dropped == 0
}
