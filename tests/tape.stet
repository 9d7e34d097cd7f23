// Sets up pipelines whose items are all alike, and plays them video at 25 frames a second.

import shares { Capacity, Importance, Simulation, Stage, fixed_cost }

pub fn stages(
  costs: [Duration],
  importance: Importance = 5,
  capacity: Capacity = 32,
) -> List<Stage> {
  costs.map(cost => Stage { name: "stage", capacity, cost: fixed_cost(_, cost), importance })
}

pub fn offer_at_once(edit simulation: Simulation, pipeline: Size, items: Int) {
  for item in 0..items { simulation.offer(pipeline, item) }
}

// Gives the first pipeline two minutes of video, by default.
pub fn play_tape(edit simulation: Simulation, frames: Int = 3000) {
  for frame in 0..frames {
    simulation.offer(0, frame)
    simulation.run_for(40ms)
  }
}
