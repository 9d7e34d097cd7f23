// Measures how fast a pipeline's input keeps coming, in a way that a single burst doesn't sway.
//
// The input is cut into stretches, and most of the recent ones have to agree. Regular input may
// come in clumps: many items close together, and then a silence. Items that come at once stay in
// one stretch, so such input is measured exactly too. Clumps that take a while to come in are cut
// unevenly, so they're also measured whole.

import ./units { Period, nanoseconds }

// A stretch is at least this long both ways, which makes it as long as the shortest advised queue.
const stretch_items = 8
const stretch_intervals = 4

const remembered_stretches = 7

// After a silence as long as this many stretches, the old pace no longer says anything.
const pause_stretches = 4

// A clump ends at a silence that's over this many times the average time between its own items.
const clump_end_ratio = 4

// Input that goes on for more stretches than this is steady, and no clump.
const clump_stretches = 32

type Stretch { items: Size, time: Duration }

type Clumps {
  // The last two that ended, each with the silence after it.
  older: Stretch? = none,
  newer: Stretch? = none,

  // The one that's under way, when its first item came, and how many stretches have begun in it.
  items: Size = 0,
  first: Duration = 0s,
  stretches: Size = 0,
}

pub type Pace {
  recent: Deque<Stretch> = Deque(),
  clumps: Clumps = Clumps {},

  // The average time between items in the slowest of the recent stretches.
  usual_time_apart: Duration = 0s,

  // The stretch that's under way, and when its first and last items came.
  items: Size = 0,
  first: Duration = 0s,
  last: Duration = 0s,
}

pub fn Pace.new() -> Pace { Pace {} }

// Whether an item that came now would follow the last in at most half of the usual time.
pub fn Pace.is_rushed(self, now: Duration) -> Bool { (now - @last) * 2 <= @usual_time_apart }

// Counts an item, whether or not it's dropped. Returns true if it starts a new stretch.
pub fn Pace.count(edit self, now: Duration, interval_ms: Period) -> Bool {
  silence = now - @last
  is_long_enough = @items >= stretch_items and now - @first >= stretch_intervals * interval_ms * 1ms
  if @recent.last() is some(stretch) and silence > stretch.time * pause_stretches {
    @recent.clear()
    @items = 0
  } else if is_long_enough and silence > 0s {
    if @recent.size == remembered_stretches { @recent.pop_front() }
    @recent.push_back(Stretch { items: @items, time: now - @first })
    @usual_time_apart = 0s
    for stretch in @recent {
      @usual_time_apart = max(@usual_time_apart, stretch.time / stretch.items)
    }

    @items = 0
  }

  is_new = @items == 0
  if is_new { @first = now }
  @last = now
  @items += 1
  @clumps.count(now, silence, is_new)
  is_new
}

// Whether the input has kept coming faster than the whole processor could do this much for each.
pub fn Pace.outruns(self, work_ns: i128) -> Bool {
  too_fast = @recent.count(stretch => stretch.outruns(work_ns))

  // One stretch alone may be a burst, even if it's the only one.
  too_fast > max(@recent.size / 2, 1) or @clumps.outrun(work_ns, @last)
}

// The same of the last stretch alone, which may be a burst or the start of an overload.
pub fn Pace.has_just_outrun(self, work_ns: i128) -> Bool {
  @recent.last() is some(stretch) and stretch.outruns(work_ns)
}

fn Stretch.outruns(self, work_ns: i128) -> Bool { work_ns * @items > nanoseconds(@time) }

fn Clumps.count(edit self, now: Duration, silence: Duration, starts_stretch: Bool) {
  if @stretches > clump_stretches {
    self = Clumps {}
  } else if @items >= stretch_items
      and silence * @items > (now - silence - @first) * clump_end_ratio {
    self = Clumps { older: @newer, newer: Stretch { items: @items, time: now - @first } }
  }

  if @items == 0 { @first = now }
  @items += 1
  if starts_stretch { @stretches += 1 }
}

// Whether the last two came too fast, and so far this one has too.
fn Clumps.outrun(self, work_ns: i128, now: Duration) -> Bool {
  so_far = Stretch { items: @items, time: now - @first }
  [@older, @newer, some(so_far)].all(clump => clump?.outruns(work_ns) else false)
}
