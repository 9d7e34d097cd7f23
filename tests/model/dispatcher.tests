// A slow and simple model of the simulation's dispatching. It steps a millisecond at a time, and
// searches all the stages at each event.

import shares { Controller, Importance, Level, PipelineKind, Reading, Share, Used }

type SmallCapacity = Int where 1 <= it <= 12
type SmallMinimum = Int where 0 <= it <= 160_000
pub type Micros = Int where 0 <= it <= 3000

pub data Plan {
  capacity: SmallCapacity,
  cost_us: Micros,
  minimum: SmallMinimum,
  importance: Importance,
}

pub fn cost(item: Int, base_us: Int, is_even: Bool) -> Duration {
  base_us * (if is_even { 1 } else { item % 4 }) * 1us
}

pub data ModelStage {
  plan: Plan,
  cost_us: Int,
  pipeline: Size,
  kind: PipelineKind,
  is_last: Bool,
  latest_minimum: Share,

  // What that was at the last adjustment.
  adjusted_minimum: Share = 0,
  queue: List<Int> = [],
  waiting: List<Int> = [],

  // Each size that the queue has had since the last adjustment.
  sizes: List<Int> = [0],
  budget_ns: Int = 0,
  progress_ns: Int = 0,
  busy_ns: Int = 0,
  borrowed_ns: Int = 0,
  busy_when_adjusted: Duration = 0s,
  finished: Int = 0,
  latest_finish: Duration? = none,
  has_waited: Bool = false,

  // When its output became full, if it's full now.
  blocked_at_ns: Int? = none,

  // The time that it has used of its own budgets since the last adjustment.
  spent_ns: Int = 0,
}

pub data Dispatcher {
  controller: Controller,
  stages: List<ModelStage>,
  is_even: Bool,
  now_ms: Int = 0,
}

fn ModelStage.level(self) -> Level {
  sorted = @sizes.sorted()
  Level { size: @queue.size, capacity: @plan.capacity, swing: sorted[sorted.size - 1] - sorted[0] }
}

fn ModelStage.busy(self) -> Duration { @busy_ns / 1000 * 1us }

fn ModelStage.used(self) -> Used? {
  if @kind == :plain { none } else { @busy() - @busy_when_adjusted }
}

fn ModelStage.is_full(self) -> Bool { @queue.size == @plan.capacity }

fn ModelStage.accept(edit self, item: Int) -> Bool {
  if @is_full() { return false }
  @queue.push(item)
  @sizes.push(@queue.size)
  true
}

fn Dispatcher.has_work(self, at: Size) -> Bool {
  @stages[at].queue.size > 0
    and (@stages[at].is_last or @stages[at + 1].queue.size < @stages[at + 1].plan.capacity)
}

pub fn Dispatcher.output(self, at: Size) -> Level? {
  if @stages[at].is_last { none } else { @stages[at + 1].level() }
}

// Gives an item to the pipeline whose first stage is `at`. Returns false if it's dropped.
pub fn Dispatcher.offer(edit self, at: Size, item: Int) -> Bool {
  edit stage = @stages[at]
  if stage.accept(item) { return true }
  if stage.kind == :batch { stage.waiting.push(item) }
  stage.kind == :batch
}

pub fn Dispatcher.is_adjustment_due(self) -> Bool { @now_ms % @controller.interval_ms == 0 }

fn Dispatcher.adjust(edit self) {
  readings =
    List.filled_by(@stages.size, at => Reading { input: @stages[at].level(), output: @output(at) })
  @controller.adjust(readings, @stages.map(stage => stage.used()))
  for edit stage in @stages {
    stage.sizes = [stage.queue.size]
    stage.busy_when_adjusted = stage.busy()
    stage.adjusted_minimum = stage.latest_minimum
    stage.spent_ns = 0
  }
}

pub fn Dispatcher.run_one_ms(edit self) {
  if @is_adjustment_due() { @adjust() }

  for at in 0..@stages.size {
    if @now_ms % @controller.period_ms(at) == 0 {
      // A stage that had work all through its period has had all of its time.
      expect @stages[at].has_waited or @stages[at].budget_ns == 0
      @stages[at].budget_ns = @controller.share(at) * @controller.period_ms(at)
      @stages[at].has_waited = false
    }
  }

  var left_ns = 1_000_000
  while left_ns > 0 {
    var runnable = List<Size>(), borrowers = List<Size>()
    for at in 0..@stages.size {
      if not @has_work(at) {
        @stages[at].has_waited = true
      } else if @stages[at].budget_ns > 0 {
        runnable.push(at)
      } else if @stages[at].kind != :plain {
        borrowers.push(at)
      }
    }

    chosen =
      runnable.min_by(at => @controller.period_ms(at)) else @first_borrower(borrowers) else break
    left_ns -= @work(chosen, left_ns)
  }

  @now_ms += 1
}

fn Dispatcher.first_borrower(self, borrowers: [Size]) -> Size? {
  var left = borrowers.filter(at => @stages[at].kind == :borrowing)
  if left.is_empty() and @stages.any(stage => stage.kind != :batch) {
    left = borrowers.filter(at => @has_minimums(@stages[at].pipeline))
  }

  if left.is_empty() { left = borrowers }
  importance = try left.map(at => @stages[at].plan.importance).max()
  left.retain(at => @stages[at].plan.importance == importance)
  pipeline = @stages[left[0]].pipeline
  left.last_where(at => @stages[at].pipeline == pipeline)
}

fn Dispatcher.has_minimums(self, pipeline: Size) -> Bool {
  @stages.any(stage => stage.pipeline == pipeline and stage.adjusted_minimum > 0)
}

fn Dispatcher.work(edit self, at: Size, time_ns: Int) -> Int {
  edit stage = @stages[at]
  item = stage.queue[0]
  cost_ns = cost(item, stage.cost_us, @is_even).micros() * 1000
  var used_ns = min(cost_ns - stage.progress_ns, time_ns)
  if stage.budget_ns > 0 {
    used_ns = min(used_ns, stage.budget_ns)
    stage.budget_ns -= used_ns
    stage.spent_ns += used_ns
  } else {
    stage.borrowed_ns += used_ns
  }

  stage.progress_ns += used_ns
  stage.busy_ns += used_ns
  if stage.progress_ns == cost_ns {
    stage.progress_ns = 0
    stage.finished += 1
    now_ns = (@now_ms + 1) * 1_000_000 - time_ns + used_ns
    stage.latest_finish = now_ns / 1000 * 1us
    stage.queue.remove(0)
    stage.sizes.push(stage.queue.size)
    if stage.waiting.size > 0 { expect stage.accept(stage.waiting.remove(0)) }
    if not stage.is_last {
      expect @stages[at + 1].accept(item)
      if @stages[at + 1].is_full() { @stages[at].blocked_at_ns = now_ns }
    }

    if at > 0 { @stages[at - 1].blocked_at_ns = none }
  }

  used_ns
}

// The position of the stage that a batch job names. It has the stages from `first` up to `end`.
pub fn Dispatcher.job_bottleneck(self, first: Size, end: Size) -> Int? {
  stages = @stages[first..end]
  if stages.all(stage => stage.busy() == 0s) { return none }
  var named = stages.find_max_by(stage => stage.busy().micros()) else never
  blocked_at_ns = stages[named].blocked_at_ns else return named
  if @now_ms * 1_000_000 - blocked_at_ns > stages[named].busy_ns {
    while stages[named].blocked_at_ns is not none { named += 1 }
  }

  named
}
