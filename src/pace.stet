// Measures how fast a pipeline's input keeps coming, in a way that a single burst doesn't sway.
//
// The input is cut into stretches, and most of the recent ones have to agree. Items that come at
// once stay in one stretch, so regular input is measured exactly, even if it comes in batches.

import ./units { Period, nanoseconds }

// A stretch is at least this long both ways, which makes it as long as the shortest advised queue.
const stretch_items = 8
const stretch_intervals = 4

const remembered_stretches = 7

// After a silence as long as this many stretches, the old pace no longer says anything.
const pause_stretches = 4

type Stretch { items: Size, time: Duration }

pub type Pace {
  recent: Deque<Stretch> = Deque(),

  // The stretch that's under way, and when its first and last items came.
  items: Size = 0,
  first: Duration = 0s,
  last: Duration = 0s,
}

pub fn Pace.new() -> Pace { Pace {} }

// Counts an item, whether or not it's dropped. Returns true if it starts a new stretch.
pub fn Pace.count(edit self, now: Duration, interval_ms: Period) -> Bool {
  silence = now - @last
  is_long_enough = @items >= stretch_items and now - @first >= stretch_intervals * interval_ms * 1ms
  if @recent.last() is some(stretch) and silence > stretch.time * pause_stretches {
    @recent.clear()
    @items = 0
  } else if is_long_enough and silence > 0s {
    if @recent.size == remembered_stretches { @recent.pop_front() }
    @recent.push_back(Stretch { items: @items, time: now - @first })
    @items = 0
  }

  is_new = @items == 0
  if is_new { @first = now }
  @last = now
  @items += 1
  is_new
}

// Whether the input has kept coming faster than the whole processor could do this much for each.
pub fn Pace.outruns(self, work_ns: i128) -> Bool {
  too_fast = @recent.count(stretch => stretch.outruns(work_ns))

  // One stretch alone may be a burst, even if it's the only one.
  too_fast > max(@recent.size / 2, 1)
}

// The same of the last stretch alone, which may be a burst or the start of an overload.
pub fn Pace.has_just_outrun(self, work_ns: i128) -> Bool {
  @recent.last() is some(stretch) and stretch.outruns(work_ns)
}

fn Stretch.outruns(self, work_ns: i128) -> Bool { work_ns * @items > nanoseconds(@time) }
