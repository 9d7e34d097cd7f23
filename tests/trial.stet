// Plays a lone pipeline through a hard stretch and then steady work, to see what input it loses.

import random
import shares { Capacity, Importance, Period, PipelineKind, Simulation, Stage }
import ./tape { keyframe_cost }

pub data Part {
  capacity: Capacity,
  importance: Importance,
  cost: Duration,

  // What a frame of the hard stretch costs instead.
  hard_cost: Duration? = none,
  keyframes: Keyframes? = none,
}

// One frame in every `gap` costs `extra` more.
pub data Keyframes { gap: Size, first: Size, extra: Duration } where first < gap

// Frames are numbered from 0. The defaults are for video.
pub data Trial {
  parts: List<Part>,
  frame_time: Duration = 40ms,
  interval_ms: Period = 32,
  kind: PipelineKind = :plain,

  // The hard stretch is the frames from `hard_from` up to `steady_from`.
  hard_from: Int = 250,
  steady_from: Int = 500,

  // The time between its frames, if that's different.
  hard_frame_time: Duration? = none,

  // None of the frames from `settled_from` up to `end` should be lost.
  settled_from: Int = 1500,
  end: Int = 4500,
}

// Recovery and blame are promised for the pipelines that drop input.
pub const droppers: List<PipelineKind> = [:plain, :borrowing]

fn cost(frame: Int, part: Part, hard_from: Int, steady_from: Int) -> Duration {
  usual = if hard_from <= frame < steady_from { part.hard_cost else part.cost } else { part.cost }
  key = part.keyframes else return usual
  keyframe_cost(frame, key.gap, usual + key.extra, usual, key.first)
}

pub fn Trial.cost(self, stage: Size, frame: Int) -> Duration {
  cost(frame, @parts[stage], @hard_from, @steady_from)
}

// The same trial with only its steady work, which starts at frame 0 and lasts as long as it did.
pub fn Trial.without_hard_frames(take self) -> Trial {
  Trial {
    ..self,
    hard_from: 0,
    steady_from: 0,
    settled_from: @settled_from - @steady_from,
    end: @end - @steady_from,
  }
}

pub fn Trial.stages(self) -> List<Stage> {
  @parts.map(part => Stage {
    name: "stage",
    capacity: part.capacity,
    importance: part.importance,
    cost: cost(_, part, @hard_from, @steady_from),
  })
}

pub fn Trial.start(self) -> Simulation { Simulation.new([@stages()], @interval_ms, [@kind]) }

// Offers one frame, and waits until the next is due at the trial's own pace, which needn't be that
// of video. Returns false if it was dropped.
pub fn Trial.step(self, edit simulation: Simulation, frame: Int) -> ignorable Bool {
  is_accepted = simulation.offer(0, frame)
  is_hard = @hard_from <= frame < @steady_from
  simulation.run_for(if is_hard { @hard_frame_time else @frame_time } else { @frame_time })
  is_accepted
}

pub fn Trial.lost_frames(self) -> List<Int> {
  var simulation = @start(), lost = List<Int>()
  for frame in 0..@end {
    if not @step(edit simulation, frame) { lost.push(frame) }
  }

  lost
}

pub fn Trial.late_losses(self) -> Size { @lost_frames().count(frame => frame >= @settled_from) }

// The shapes of pipeline that README.md promises recovery for.
// - Video has queues of up to 32 places, and `long` video has up to 400.
// - Fast pipelines get from 1 to 32 frames in an interval, and slow ones a frame in up to 64.
// - A tight one's queues hold just four intervals' worth. Its first stage is unimportant, and its
//   last is important and does most of the work.
// - Spurting and paired ones mix such queues with longer ones, in two ways that are hard to steer
//   and that chance would seldom hit.
pub type Shape = video | long | fast | slow | tight | spurting | paired

// Draws up to five stages whose steady work is `load` percent of the processor. It leans toward
// what's hardest: the shortest queues that are allowed, and very uneven costs and importances.
pub fn draw(shape: Shape, seed: Int, load: Int = 90) -> Trial {
  var rng = random.new(seed)
  interval_ms: Period = if shape is :video | :long { 32 } else { 1 << rng.below(11) }
  interval = interval_ms * 1ms
  frame_time = match shape {
    :video | :long => 40ms
    :fast => interval * 100 / rng.between(100, pick(edit rng, [200, 400, 3200]))
    :slow => interval * rng.between(125, pick(edit rng, [800, 6400])) / 100
    :tight | :spurting | :paired => (4 * interval.micros()).ceil_div(rng.between(8, 16)) * 1us
  }

  shortest = advised_capacity(interval_ms, frame_time)
  longest = match shape {
    :long => shortest * 50
    :tight => shortest
    :spurting | :paired => rng.between(2 * shortest, 4 * shortest)
    :video | :fast | :slow => shortest * pick(edit rng, [1, 4])
  }

  count = pick(edit rng, [1, 2, 3, 3, 4, 4, 5, 5, 5, 5])
  work = frame_time * load / 100
  bulk = if shape == :tight { work * rng.between(60, 95) / 100 } else { 0s }
  var parts = split(edit rng, work - bulk, count).map(cost => Part {
    capacity: pick(edit rng, [shortest, longest, rng.between(shortest, longest)]),
    importance: pick(edit rng, [1, 10, rng.between(1, 10)]),
    cost,
  })

  if shape == :tight {
    parts[0].importance = 1
    edit last = parts[count - 1]
    last.importance = 10
    last.cost += bulk
  }

  if shape == :spurting { parts = spurting_parts(edit rng, work, shortest, longest) }
  if shape == :paired { parts = paired_parts(edit rng, work, shortest, longest) }

  // In the hard stretch, either one stage is too slow or all the costs are different.
  overload = frame_time * rng.between(110, 400) / 100
  if rng.chance(0.5) {
    parts[rng.below(parts.size)].hard_cost = overload
  } else {
    for at, cost in split(edit rng, overload, parts.size) { parts[at].hard_cost = cost }
  }

  // Video has 40 seconds to settle. The others have longer, in proportion to their queues.
  scale = if shape == :video { 1 } else { longest / 8 }
  hard_from = pick(edit rng, [0, rng.below(250 * scale)])
  steady_from = hard_from + rng.between(1, 500 * scale)
  settled_from = steady_from + 1000 * scale
  end = settled_from + 1500 * scale

  // The hard frames may also come all at once, or with long pauses.
  hard_frame_time = frame_time * pick(edit rng, [1, 1, 1, 0, 5])
  Trial {
    parts,
    frame_time,
    interval_ms,
    hard_from,
    steady_from,
    hard_frame_time,
    settled_from,
    end,
  }
}

fn advised_capacity(interval_ms: Period, frame_time: Duration) -> Capacity {
  max(8, (4000 * interval_ms).ceil_div(frame_time.micros()))
}

// The frames in one of the stretches that the work is judged by.
pub fn stretch_size(interval_ms: Period, frame_time: Duration) -> Int {
  advised_capacity(interval_ms, frame_time)
}

// What README.md means by "a few drops", for video by default.
pub fn few_drops(interval_ms: Period = 32, frame_time: Duration = 40ms) -> Int {
  3 * stretch_size(interval_ms, frame_time)
}

expect few_drops() == 24

// The room that README.md advises for the first queue, in video that comes in regular clumps.
pub fn advised_for_clumps(size: Size) -> Capacity { max(advised_capacity(32, 40ms), 2 * size) }

// The second stage is cheap and unimportant, so it saves up its items and passes them on together.
fn spurting_parts(
  edit rng: random.Rng,
  work: Duration,
  short: Capacity,
  long: Capacity,
) -> List<Part> {
  cheap = work * rng.between(2, 20) / 1000
  bulk = work * rng.between(70, 95) / 100
  var parts = split(edit rng, work - cheap - bulk, 4)
    .map(cost => Part { capacity: short, importance: 10, cost })
  parts.insert(1, Part { capacity: long, importance: 1, cost: cheap })
  parts[0].cost += bulk
  parts
}

// Between them, the last two stages can ask for enough to starve the unimportant first one.
fn paired_parts(
  edit rng: random.Rng,
  work: Duration,
  short: Capacity,
  long: Capacity,
) -> List<Part> {
  weights = [120, 4, 30, 500, 350].map(weight => weight * rng.between(70, 130))
  costs = weights.map(weight => work * weight / weights.sum())
  [
    Part { capacity: short, importance: 1, cost: costs[0] },
    Part { capacity: long, importance: 1, cost: costs[1] },
    Part { capacity: 2 * short, importance: 10, cost: costs[2] },
    Part { capacity: short, importance: 10, cost: costs[3] },
    Part { capacity: short, importance: 10, cost: costs[4] },
  ]
}

fn pick(edit rng: random.Rng, choices: [Int]) -> Int { choices[rng.below(choices.size)] }

fn split(edit rng: random.Rng, total: Duration, count: Size) -> List<Duration> {
  unevenness = pick(edit rng, [0, 1, 1, 2, 4])
  weights = List.filled_by(count, _ => rng.between(1, 30).pow(unevenness))
  weights.map(weight => total * weight / weights.sum())
}
