// Finds out whether a pipeline's own work is more than the whole processor, and if so, which stage
// costs the most. The queues can't show that, since a cheap stage that's squeezed falls behind just
// as a costly one does. This is only for blame, and the controller never sees it.

import ./pace { Pace }
import ./units { Period }

// An average gives its earlier stretches no more weight than this many items.
const longest_memory = 24

// What one stage's items have cost of late.
type Cost { average_ns: i128 = 0, total_ns: i128 = 0, items: Size = 0 }

pub type Workload {
  pace: Pace = Pace.new(),

  // For each stage, the cost of the items that it has started.
  started: List<Cost>,

  // The position of the costliest stage, while the work is too much for the processor.
  pub readonly overloaded_by: Size? = none,
}

pub fn Workload.new(stages: Size) -> Workload { Workload { started: List.filled(stages, Cost {}) } }

// Call this for every item that's offered, whether or not it's dropped.
pub fn Workload.note_offered(edit self, now: Duration, interval_ms: Period) {
  if @pace.count(now, interval_ms) { @review() }
}

pub fn Workload.note_started(edit self, position: Size, cost_ns: i128) {
  @started[position].add(cost_ns)
}

fn Workload.review(edit self) {
  for edit cost in @started { cost.end_stretch() }

  is_overloaded = @pace.outruns(work_ns(@started))
  @overloaded_by = if is_overloaded { @started.find_max_by(cost => cost.average_ns) } else { none }
}

fn work_ns(costs: [Cost]) -> i128 {
  var total: i128 = 0
  for cost in costs { total += cost.average_ns }
  total
}

fn Cost.add(edit self, cost_ns: i128) {
  @total_ns += cost_ns
  @items += 1
}

// Old items fade as input is offered, and not as it's worked on. So in a heavy overload, when few
// items get through, the first of some new footage is enough to replace them.
fn Cost.end_stretch(edit self) {
  if @items == 0 { return }
  @average_ns = @total_ns / @items
  @items = min(@items * 3 / 4, longest_memory)
  @total_ns = @average_ns * @items
}
