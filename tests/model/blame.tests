// A model of one pipeline's blame, as README.md gives it. It keeps whole histories and searches
// them, where the simulation keeps running counts.

import ./dispatcher { Dispatcher }

// The first two rules go by how the input has come, which is cut up in three ways.

type Stretches {
  // When each item has come since the last pause. The last stretch is under way.
  times: List<List<Int>> = [],

  // How many have ever begun, and the usual time between items.
  count: Int = 0,
  usual_apart_us: Int = 0,
}

fn Stretches.length_ms(self, stretch: Int) -> Int { @times[stretch + 1][0] - @times[stretch][0] }

fn Stretches.silence_ms(self, now_ms: Int) -> Int { now_ms - (@times.last()?.last() else now_ms) }

// Returns true if the item begins a stretch.
fn Stretches.add(edit self, now_ms: Int, interval_ms: Int) -> Bool {
  latest = @times.size - 1
  times = @times.last() else []
  silence_ms = @silence_ms(now_ms)
  if times.is_empty() or (latest > 0 and silence_ms > 4 * @length_ms(latest - 1)) {
    @times = [[now_ms]]
  } else if times.size >= 8 and now_ms - times[0] >= 4 * interval_ms and silence_ms > 0 {
    @times.push([now_ms])
    aparts_us = List.filled_by(latest + 1, at => @length_ms(at) * 1000 / @times[at].size)
    @usual_apart_us = aparts_us.last_items(7).max() else never
  } else {
    @times[latest].push(now_ms)
    return false
  }

  @count += 1
  true
}

fn Stretches.are_too_fast(self, work_us: Int) -> Bool {
  verdicts =
    List.filled_by(@times.size - 1, at => @times[at].size * work_us > @length_ms(at) * 1000)
  recent = verdicts.last_items(7)
  too_fast = recent.count(is_too_fast => is_too_fast)
  too_fast >= 2 and too_fast * 2 > recent.size
}

type Clumps {
  // When each item has come since the input was last steady. The last clump is under way.
  times: List<List<Int>> = [],

  // How many stretches have begun in that one.
  stretches: Int = 0,

  // The last three, as they were when this stretch began.
  judged: List<List<Int>> = [],
}

fn Clumps.add(edit self, now_ms: Int, silence_ms: Int, begins_stretch: Bool) {
  clump = @times.last() else []
  if clump.is_empty() or @stretches > 32 {
    @times = [[now_ms]]
    @stretches = 0
  } else if clump.size >= 8 and silence_ms * clump.size > 4 * (clump[clump.size - 1] - clump[0]) {
    @times.push([now_ms])
    @stretches = 0
  } else {
    @times[@times.size - 1].push(now_ms)
  }

  if begins_stretch {
    @stretches += 1
    @judged = @times.last_items(3)
  }
}

fn Clumps.are_too_fast(self, work_us: Int) -> Bool {
  [a, b, c] = @judged else return false
  [(a.size, b[0] - a[0]), (b.size, c[0] - b[0]), (c.size, c[c.size - 1] - c[0])].all(
    ((items, ms)) => items * work_us > ms * 1000
  )
}

// Items that come in a rush.
type Group {
  size: Int,

  // When it began: the size of the largest recent one, and whether there was no recent drop.
  usual_size: Int = 1,
  was_calm: Bool = true,

  // How many stretches had begun at its last item, and the drops before its first extra one.
  stretch_count: Int = 0,
  earlier_drops: Int = 0,
}

type Groups {
  // The one that's under way, and the largest of late.
  latest: Group = Group { size: 0 },
  largest: Group = Group { size: 1 },

  // How many stretches had begun at each drop.
  drops: List<Int> = [],
}

fn Groups.add(edit self, is_rushed: Bool, stretch_count: Int) {
  if not is_rushed {
    if stretch_count - @largest.stretch_count >= 16 {
      @largest = Group { size: @latest.size, was_calm: false, stretch_count }
    }

    was_calm = @drops.all(count => stretch_count - count >= 16)
    @latest = Group { size: 0, usual_size: @largest.size, was_calm }
  }

  if @latest.size <= @latest.usual_size { @latest.earlier_drops = @drops.size }
  @latest.size += 1
  if @latest.size >= @latest.usual_size { @largest = Group { ..@latest, stretch_count } }
}

// Whether a single burst accounts for the next drop.
fn Groups.has_burst(self) -> Bool {
  @largest.was_calm and @drops.size - @largest.earlier_drops < @largest.size - @largest.usual_size
}

// The pipeline is the dispatcher's stages from `first` up to `end`.
pub type ModelBlame {
  first: Size,
  end: Size,
  stretches: Stretches = Stretches {},
  clumps: Clumps = Clumps {},
  groups: Groups = Groups {},

  // The time that each stage has to spare.
  spare_ns: List<Int>,
}

pub fn ModelBlame.new(first: Size, end: Size) -> ModelBlame {
  ModelBlame { first, end, spare_ns: List.filled(end - first, 0) }
}

pub fn ModelBlame.note_offered(edit self, now_ms: Int, interval_ms: Int) {
  silence_ms = @stretches.silence_ms(now_ms)
  is_rushed = silence_ms * 2000 <= @stretches.usual_apart_us
  begins_stretch = @stretches.add(now_ms, interval_ms)
  @clumps.add(now_ms, silence_ms, begins_stretch)
  @groups.add(is_rushed, @stretches.count)
}

pub fn ModelBlame.note_dropped(edit self) { @groups.drops.push(@stretches.count) }

// Call this just before each adjustment. What a stage left of its minimum for lack of room is time
// to spare, beyond a twentieth, and up to two intervals' worth.
pub fn ModelBlame.save_unused_minimums(edit self, dispatcher: Dispatcher) {
  for at in @first..@end {
    granted_ns = dispatcher.controller.minimum(at) * dispatcher.controller.interval_ms
    spent_ns = dispatcher.stages[at].spent_ns
    lacked_room =
      dispatcher.output(at) is some(level) and level.capacity - level.size <= level.swing

    edit spare_ns = @spare_ns[at - @first]
    if lacked_room or spent_ns > granted_ns { spare_ns += granted_ns - spent_ns }
    spare_ns = min(max(spare_ns - granted_ns / 20, 0), 2 * granted_ns)
  }
}

// The positions that may be blamed for the next drop. There's just one, unless costs are so uneven
// that it depends on how they're averaged.
pub fn ModelBlame.suspects(self, dispatcher: Dispatcher) -> List<Int> {
  stages = dispatcher.stages[@first..@end]
  costliest = stages.find_max_by(stage => stage.cost_us) else never
  otherwise = if @groups.has_burst() { 0 } else { @holding_up(dispatcher) }
  work_us = stages.sum(stage => stage.cost_us)
  if dispatcher.is_even {
    [if @is_overloaded(work_us) { costliest } else { otherwise }]
  } else if @is_overloaded(3 * work_us) {
    [costliest, otherwise]
  } else {
    [otherwise]
  }
}

fn ModelBlame.is_overloaded(self, work_us: Int) -> Bool {
  @stretches.are_too_fast(work_us) or @clumps.are_too_fast(work_us)
}

fn ModelBlame.holding_up(self, dispatcher: Dispatcher) -> Int {
  stages = dispatcher.stages[@first..@end]
  var backlog: List<Int> = [0]
  for at in 1..stages.size {
    is_over_half = stages[at].queue.size * 2 > stages[at].plan.capacity
    if backlog.has(at - 1) and (is_over_half or @spare_ns[at - 1] > 0) { backlog.push(at) }
  }

  backlog.retain(at => @spare_ns[at] == 0)
  backlog.max_by(at => (dispatcher.controller.request(@first + at), at)) else never
}
