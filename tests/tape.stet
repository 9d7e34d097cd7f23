// Sets up pipelines whose items are all alike, and plays them video at 25 frames a second.

import shares { Capacity, Importance, Report, Simulation, Stage, fixed_cost }

pub fn stages(
  costs: [Duration],
  importance: Importance = 5,
  capacity: Capacity = 32,
) -> List<Stage> {
  costs.map(cost => Stage { name: "stage", capacity, cost: fixed_cost(_, cost), importance })
}

pub fn offer_at_once(edit simulation: Simulation, pipeline: Size, items: Int) {
  for item in 0..items { simulation.offer(pipeline, item) }
}

// Gives the first pipeline two minutes of video, by default.
pub fn play_tape(edit simulation: Simulation, frames: Int = 3000) {
  for frame in 0..frames {
    simulation.offer(0, frame)
    simulation.run_for(40ms)
  }
}

// Gives each of the first two pipelines a minute of video, by default.
pub fn play_two_tapes(edit simulation: Simulation, frames: Int = 1500) {
  for frame in 0..frames {
    for tape in 0..2 { simulation.offer(tape, frame) }
    simulation.run_for(40ms)
  }
}

// Gives the first pipeline video whose frames are only `gap` apart within each clump, but still
// come at 25 a second in all.
pub fn play_clumps(edit simulation: Simulation, clumps: Int, size: Int, gap: Duration = 0s) {
  for _ in 0..clumps {
    for frame in 0..size {
      simulation.offer(0, frame)
      simulation.run_for(gap)
    }

    simulation.run_for((40ms - gap) * size)
  }
}

pub fn blame(report: Report) -> List<Int> { report.stages.map(stage => stage.blamed) }
