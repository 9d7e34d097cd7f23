// Finds out whether a pipeline's own work is more than the whole processor, and if so, which stage
// costs the most. The queues can't show that, since a cheap stage that's squeezed falls behind just
// as a costly one does. This is for the first rule in blame.stet.
//
// The work is weighed against the pace at which input keeps coming, so a single burst isn't an
// overload, however large. That's left to the second rule, and to burst.stet.

import ./keyframes { Keyframes }
import ./pace { Pace }
import ./pipeline { Pipeline }
import ./units { nanoseconds }

// An average gives its earlier stretches no more weight than this many items.
const longest_memory = 32

// What one stage costs for the items that were accepted of late.
type Cost {
  keyframes: Keyframes = Keyframes.new(),
  average_ns: i128 = 0,
  sum_ns: i128 = 0,
  items: Size = 0,

  // The total for this stretch alone, and the mean for the last one that had any items.
  fresh_ns: i128 = 0,
  newest_ns: i128 = 0,

  // What a keyframe in this stretch adds to the average, and what dropped ones may add to that.
  spread_ns: i128 = 0,
  unseen_ns: i128 = 0,
}

// What one item costs in all the stages together. The first two include the keyframes' spread.
type Totals { average_ns: i128 = 0, newest_ns: i128 = 0, unseen_ns: i128 = 0 }

// The items that were accepted in one stretch.
type Footage {
  // For one item, in all the stages.
  work_ns: i128,
  costliest: Size,

  // They've all left once the pipeline has finished this many items.
  end: Int,
}

pub type Workload {
  costs: List<Cost>,

  // How many items were accepted before this stretch, and how many were finished.
  reviewed: Int = 0,
  finished: Int = 0,

  // The footage that's still inside, oldest first, but only if it's harder than all that came after
  // it. So the first is the hardest.
  inside: Deque<Footage> = Deque(),

  // The position of the costliest stage, while the work is too much for the processor.
  pub readonly overloaded_by: Size? = none,
} where costs.size > 0
  claim if @overloaded_by is some(position) { position < @costs.size }
  claim every footage in @inside { footage.costliest < @costs.size }
  claim every method { @stage_count() == (old self).stage_count() }

pub spec fn Workload.stage_count(self) -> Int { @costs.size }

pub fn Workload.new(stages: Size) -> Workload {
  require stages > 0
  claim result.stage_count() == stages

  Workload { costs: List.filled(stages, Cost {}) }
}

// Call this for each stage once the pipeline has accepted an item. Waiting for the stages to start
// on it wouldn't do, since it can take minutes to get through a backlog.
pub fn Workload.note_cost(edit self, pipeline: Pipeline, position: Size, cost: Duration) {
  require position < @costs.size

  @costs[position].add(pipeline.entered, nanoseconds(cost), @finished)
}

// Call this when a stretch has ended, before the next one's first item enters.
pub fn Workload.review(edit self, pipeline: Pipeline, pace: Pace, is_starved: Bool) {
  accepted = pipeline.entered - pipeline.dropped
  totals = @average_costs(accepted - @reviewed)
  newest = @newest_footage(totals, accepted)
  if accepted > @reviewed { @remember(newest, totals.unseen_ns) }
  @forget_finished(pipeline.finished)
  @judge(newest, pace, is_starved)

  is_behind = pace.has_just_outrun(totals.average_ns)
  for edit cost in @costs { cost.fade(is_behind) }
}

// Takes the items that were accepted in this stretch into each stage's averages.
fn Workload.average_costs(edit self, fresh_items: Int) -> Totals {
  var totals = Totals {}
  for edit cost in @costs {
    cost.update_averages(fresh_items)
    totals.average_ns += cost.average_ns + cost.spread_ns
    totals.newest_ns += cost.newest_ns + cost.spread_ns
    totals.unseen_ns += cost.unseen_ns
  }

  totals
}

// The averages lag, which mustn't make the easy items that follow hard ones count as hard too. So
// they never count for more than the newest stretch cost.
fn Workload.newest_footage(self, totals: Totals, end: Int) -> Footage {
  claim result.costliest < @costs.size

  costliest =
    @costs.find_max_by(cost => min(cost.average_ns, cost.newest_ns) + cost.spread_ns) else never
  Footage { work_ns: min(totals.average_ns, totals.newest_ns), costliest, end }
}

// A guess at dropped keyframes can show that the work is too much, but never picks the stage.
fn Workload.remember(edit self, newest: Footage, unseen_ns: i128) {
  proved require newest.costliest < @costs.size

  work_ns = newest.work_ns + unseen_ns
  while @inside.last() is some(last) and last.work_ns <= work_ns { @inside.pop_back() }
  @inside.push_back(Footage { ..newest, work_ns })
  @reviewed = newest.end
}

fn Workload.forget_finished(edit self, finished: Int) {
  @finished = finished
  while @inside.first() is some(oldest) and oldest.end <= finished { @inside.pop_front() }
}

// Hard footage holds a pipeline up until it has left. But it's slow to leave a starved pipeline,
// which would be losing input anyway, so there only the newest footage counts.
fn Workload.judge(edit self, newest: Footage, pace: Pace, is_starved: Bool) {
  proved require newest.costliest < @costs.size

  footage = if is_starved or @inside.is_empty() { newest } else { @inside[0] }
  @overloaded_by = if pace.outruns(footage.work_ns) { footage.costliest } else { none }
}

fn Cost.add(edit self, place: Int, cost_ns: i128, finished: Int) {
  counted = @keyframes.count(place, cost_ns, @average_ns, finished)
  @sum_ns += counted.own_ns
  @items += 1
  @fresh_ns += counted.own_ns
  @spread_ns = max(@spread_ns, counted.spread_ns)
  @unseen_ns = max(@unseen_ns, counted.unseen_ns)
}

fn Cost.update_averages(edit self, fresh_items: Int) {
  if @items > 0 { @average_ns = @sum_ns / @items }
  if fresh_items > 0 { @newest_ns = replace(edit @fresh_ns, 0) / fresh_items }
}

// While the work fits, the memory is long, so that a costly item now and then doesn't look like an
// overload. Otherwise it halves with each stretch, since a great many items may be dropped for each
// one of some new footage that gets in.
fn Cost.fade(edit self, is_behind: Bool) {
  @items = min(@items, longest_memory)
  if is_behind { @items /= 2 }
  @sum_ns = @average_ns * @items
  @spread_ns = 0
  @unseen_ns = 0
}
