// Plays a lone pipeline through a hard stretch and then steady work, to see when it stops losing
// input.

import shares { Capacity, Importance, Period, Simulation, Stage }

pub data Part {
  capacity: Capacity,
  importance: Importance,
  cost: Duration,

  // What a frame of the hard stretch costs instead.
  hard_cost: Duration? = none,
}

// Frames are numbered from 0. The defaults are for video.
pub data Trial {
  parts: List<Part>,
  frame_time: Duration = 40ms,
  interval_ms: Period = 32,

  // The hard stretch is the frames from `hard_from` up to `steady_from`.
  hard_from: Int = 250,
  steady_from: Int = 500,

  // None of the frames from `settled_from` up to `end` should be lost.
  settled_from: Int = 1500,
  end: Int = 4500,
}

fn cost(frame: Int, part: Part, hard_from: Int, steady_from: Int) -> Duration {
  if hard_from <= frame < steady_from { part.hard_cost else part.cost } else { part.cost }
}

pub fn Trial.lost_frames(self) -> List<Int> {
  stages = @parts.map(part => Stage {
    name: "stage",
    capacity: part.capacity,
    importance: part.importance,
    cost: cost(_, part, @hard_from, @steady_from),
  })

  var simulation = Simulation.new([stages], @interval_ms), lost = List<Int>()
  for frame in 0..@end {
    if not simulation.offer(0, frame) { lost.push(frame) }
    simulation.run_for(@frame_time)
  }

  lost
}

pub fn Trial.late_losses(self) -> Size { @lost_frames().count(frame => frame >= @settled_from) }
