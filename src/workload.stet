// Finds out whether a pipeline's own work is more than the whole processor, and if so, which stage
// costs the most. The queues can't show that, since a cheap stage that's squeezed falls behind just
// as a costly one does. This is only for blame, and the controller never sees it.

import ./pace { Pace }
import ./units { Period, nanoseconds }

// An average gives its earlier stretches no more weight than this many items.
const longest_memory = 32

// What one stage's items have cost of late.
type Cost { average_ns: i128 = 0, sum_ns: i128 = 0, items: Size = 0 }

pub type Workload {
  pace: Pace = Pace.new(),

  // What each stage costs for the footage that's coming in, and for what it's working on. They
  // differ for a long time after a change, since footage is slow to get through a backlog.
  accepted: List<Cost>,
  started: List<Cost>,

  // The position of the costliest stage, while the work is too much for the processor.
  pub readonly overloaded_by: Size? = none,
}

pub fn Workload.new(stages: Size) -> Workload {
  costs = List.filled(stages, Cost {})
  Workload { accepted: costs, started: costs }
}

// Call this for every item that's offered, whether or not it's dropped.
pub fn Workload.note_offered(edit self, now: Duration, interval_ms: Period) {
  if @pace.count(now, interval_ms) { @review() }
}

pub fn Workload.note_accepted(edit self, position: Size, cost: Duration) {
  @accepted[position].add(cost)
}

pub fn Workload.note_started(edit self, position: Size, cost: Duration) {
  @started[position].add(cost)
}

fn Workload.review(edit self) {
  for edit cost in @accepted { cost.update_average() }
  for edit cost in @started { cost.update_average() }

  costs = if total_ns(@started) > total_ns(@accepted) { @started[..] } else { @accepted[..] }
  work_ns = total_ns(costs)
  @overloaded_by = if @pace.outruns(work_ns) {
    costs.find_max_by(cost => cost.average_ns)
  } else {
    none
  }

  is_behind = @pace.has_just_outrun(work_ns)
  for edit cost in @accepted { cost.fade(is_behind) }
  for edit cost in @started { cost.fade(is_behind) }
}

fn total_ns(costs: [Cost]) -> i128 {
  var total: i128 = 0
  for cost in costs { total += cost.average_ns }
  total
}

fn Cost.add(edit self, cost: Duration) {
  @sum_ns += nanoseconds(cost)
  @items += 1
}

fn Cost.update_average(edit self) {
  if @items > 0 { @average_ns = @sum_ns / @items }
}

// While the work fits, the memory is long, so that a costly item now and then doesn't make a
// starved pipeline look overloaded. Otherwise it halves with each stretch, since a great many items
// may be dropped for each one of some new footage that gets in.
fn Cost.fade(edit self, is_behind: Bool) {
  @items = min(@items, longest_memory)
  if is_behind { @items /= 2 }
  @sum_ns = @average_ns * @items
}
