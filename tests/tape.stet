// Sets up pipelines whose items are all alike, and plays them video at 25 frames a second.

import shares { Capacity, Importance, PipelineKind, Report, Share, Simulation, Stage, fixed_cost }

pub const frame_time = 40ms

// A stage whose items all cost the same.
pub fn stage(
  cost: Duration,
  importance: Importance = 5,
  capacity: Capacity = 32,
  minimum: Share = 0,
) -> Stage {
  Stage { name: "stage", capacity, cost: fixed_cost(_, cost), importance, minimum }
}

// A line of those. Give an importance for each, or for none.
pub fn stages(
  costs: [Duration],
  importances: [Importance] = [],
  capacity: Capacity = 32,
) -> List<Stage> {
  require importances.is_empty() or importances.size == costs.size

  List.filled_by(costs.size, at => stage(costs[at], importances.get(at) else 5, capacity))
}

// The frame numbered `first` is a keyframe, and so is one in every `gap` after it.
pub fn keyframe_cost(
  frame: Int,
  gap: Int,
  keyframe: Duration,
  ordinary: Duration,
  first: Int,
) -> Duration {
  if frame % gap == first { keyframe } else { ordinary }
}

// A tape that wants three times the processor, and is as important as can be.
pub fn greedy_rival() -> List<Stage> { stages([120ms], importances: [10]) }

// The items are numbered from 0, so this is for stages whose items are all alike.
pub fn offer_at_once(edit simulation: Simulation, pipeline: Size, items: Int) {
  for item in 0..items { simulation.offer(pipeline, item) }
}

// Frames are numbered by the clock, so each call carries on where the last one stopped.
fn next_frame(simulation: Simulation) -> Int { simulation.now.micros() / frame_time.micros() }

// Offers video to each of the first `tapes` pipelines. A minute of it is 1,500 frames.
pub fn play(edit simulation: Simulation, frames: Int, tapes: Size = 1) {
  first = next_frame(simulation)
  for frame in first..first + frames {
    for tape in 0..tapes { simulation.offer(tape, frame) }
    simulation.run_for(frame_time)
  }
}

// Sets some pipelines up, and plays them all two minutes of video, by default.
pub fn after_video(
  pipelines: [List<Stage>],
  frames: Int = 3000,
  kinds: [PipelineKind] = [],
) -> Simulation {
  var simulation = Simulation.new(pipelines, kinds: kinds)
  play(edit simulation, frames, tapes: pipelines.size)
  simulation
}

// Gives the first pipeline video whose frames are only `gap` apart within each clump, but still
// come at 25 a second in all. Returns the last frame that was dropped, if any was.
pub fn play_clumps(
  edit simulation: Simulation,
  clumps: Int,
  size: Int,
  gap: Duration = 0s,
) -> ignorable Int? {
  var latest_loss: Int? = none
  for _ in 0..clumps {
    first = next_frame(simulation)
    for frame in first..first + size {
      if not simulation.offer(0, frame) { latest_loss = frame }
      simulation.run_for(gap)
    }

    simulation.run_for((frame_time - gap) * size)
  }

  latest_loss
}

pub fn blame(report: Report) -> List<Int> { report.stages.map(each => each.blamed) }
