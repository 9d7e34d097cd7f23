// Compares the simulation with a plain dispatcher, which steps a millisecond at a time and searches
// all the stages at each event, and gives blame as README.md says. The two share only the
// controller.

import random
import shares {
  Controller, Importance, Level, Overcommitted, Period, PipelineKind, Reading, Report, Share,
  Simulation, Stage, Terms, Used, percent, whole,
}

type SmallCapacity = Int where 1 <= it <= 12
type SmallMinimum = Int where 0 <= it <= 160_000
type Micros = Int where 0 <= it <= 3000

data Plan {
  capacity: SmallCapacity,
  cost_us: Micros,
  minimum: SmallMinimum,
  importance: Importance,
}

fn cost(item: Int, base_us: Int, is_even: Bool) -> Duration {
  base_us * (if is_even { 1 } else { item % 4 }) * 1us
}

data PlainStage {
  plan: Plan,
  cost_us: Int,
  pipeline: Size,
  kind: PipelineKind,
  is_last: Bool,
  latest_minimum: Share,

  // What that was at the last adjustment.
  adjusted_minimum: Share = 0,
  queue: List<Int> = [],
  waiting: List<Int> = [],

  // Each size that the queue has had since the last adjustment.
  sizes: List<Int> = [0],
  budget_ns: Int = 0,
  progress_ns: Int = 0,
  busy_ns: Int = 0,
  borrowed_ns: Int = 0,
  busy_when_adjusted: Duration = 0s,
  finished: Int = 0,
  latest_finish: Duration? = none,
  has_waited: Bool = false,

  // When its output became full, if it's full now.
  blocked_at_ns: Int? = none,

  // The time that it has used of its own budgets since the last adjustment, and what it has saved.
  spent_ns: Int = 0,
  saved_ns: Int = 0,
}

type Plain { controller: Controller, stages: List<PlainStage>, is_even: Bool, now_ms: Int = 0 }

fn PlainStage.level(self) -> Level {
  sorted = @sizes.sorted()
  Level { size: @queue.size, capacity: @plan.capacity, swing: sorted[sorted.size - 1] - sorted[0] }
}

fn PlainStage.busy(self) -> Duration { @busy_ns / 1000 * 1us }

fn PlainStage.used(self) -> Used? {
  if @kind == :plain { none } else { @busy() - @busy_when_adjusted }
}

fn PlainStage.is_full(self) -> Bool { @queue.size == @plan.capacity }

fn PlainStage.accept(edit self, item: Int) -> Bool {
  if @is_full() { return false }
  @queue.push(item)
  @sizes.push(@queue.size)
  true
}

fn Plain.has_work(self, at: Size) -> Bool {
  @stages[at].queue.size > 0
    and (@stages[at].is_last or @stages[at + 1].queue.size < @stages[at + 1].plan.capacity)
}

fn Plain.save(edit self, at: Size, output: Level?) {
  granted_ns = @controller.minimum(at) * @controller.interval_ms
  edit stage = @stages[at]
  lacked_room = output is some(level) and level.capacity - level.size <= level.swing
  if lacked_room or stage.spent_ns > granted_ns { stage.saved_ns += granted_ns - stage.spent_ns }
  stage.saved_ns = min(max(stage.saved_ns - granted_ns / 20, 0), 2 * granted_ns)
  stage.spent_ns = 0
}

fn Plain.run_one_ms(edit self) {
  if @now_ms % @controller.interval_ms == 0 {
    readings = List.filled_by(@stages.size, at => Reading {
      input: @stages[at].level(),
      output: if @stages[at].is_last { none } else { some(@stages[at + 1].level()) },
    })

    for at, reading in readings { @save(at, reading.output) }
    @controller.adjust(readings, @stages.map(stage => stage.used()))
    for edit stage in @stages {
      stage.sizes = [stage.queue.size]
      stage.busy_when_adjusted = stage.busy()
      stage.adjusted_minimum = stage.latest_minimum
    }
  }

  for at in 0..@stages.size {
    if @now_ms % @controller.period_ms(at) == 0 {
      // A stage that had work all through its period has had all of its time.
      expect @stages[at].has_waited or @stages[at].budget_ns == 0
      @stages[at].budget_ns = @controller.share(at) * @controller.period_ms(at)
      @stages[at].has_waited = false
    }
  }

  var left_ns = 1_000_000
  while left_ns > 0 {
    var runnable = List<Size>(), borrowers = List<Size>()
    for at in 0..@stages.size {
      if not @has_work(at) {
        @stages[at].has_waited = true
      } else if @stages[at].budget_ns > 0 {
        runnable.push(at)
      } else if @stages[at].kind != :plain {
        borrowers.push(at)
      }
    }

    chosen =
      runnable.min_by(at => @controller.period_ms(at)) else @first_borrower(borrowers) else break
    left_ns -= @work(chosen, left_ns)
  }

  @now_ms += 1
}

fn Plain.first_borrower(self, borrowers: [Size]) -> Size? {
  var left = borrowers.filter(at => @stages[at].kind == :borrowing)
  if left.is_empty() and @stages.any(stage => stage.kind != :batch) {
    left = borrowers.filter(at => @has_minimums(@stages[at].pipeline))
  }

  if left.is_empty() { left = borrowers }
  importance = try left.map(at => @stages[at].plan.importance).max()
  left.retain(at => @stages[at].plan.importance == importance)
  pipeline = @stages[left[0]].pipeline
  left.last_where(at => @stages[at].pipeline == pipeline)
}

fn Plain.has_minimums(self, pipeline: Size) -> Bool {
  @stages.any(stage => stage.pipeline == pipeline and stage.adjusted_minimum > 0)
}

fn Plain.work(edit self, at: Size, time_ns: Int) -> Int {
  edit stage = @stages[at]
  item = stage.queue[0]
  cost_ns = cost(item, stage.cost_us, @is_even).micros() * 1000
  var used_ns = min(cost_ns - stage.progress_ns, time_ns)
  if stage.budget_ns > 0 {
    used_ns = min(used_ns, stage.budget_ns)
    stage.budget_ns -= used_ns
    stage.spent_ns += used_ns
  } else {
    stage.borrowed_ns += used_ns
  }

  stage.progress_ns += used_ns
  stage.busy_ns += used_ns
  if stage.progress_ns == cost_ns {
    stage.progress_ns = 0
    stage.finished += 1
    now_ns = (@now_ms + 1) * 1_000_000 - time_ns + used_ns
    stage.latest_finish = now_ns / 1000 * 1us
    stage.queue.remove(0)
    stage.sizes.push(stage.queue.size)
    if stage.waiting.size > 0 { expect stage.accept(stage.waiting.remove(0)) }
    if not stage.is_last {
      expect @stages[at + 1].accept(item)
      if @stages[at + 1].is_full() { @stages[at].blocked_at_ns = now_ns }
    }

    if at > 0 { @stages[at - 1].blocked_at_ns = none }
  }

  used_ns
}

// A pipeline is the stages from `first` up to `end`.
data PlainPipeline {
  first: Size,
  end: Size,
  offered: Int = 0,

  // When each item has come since the last pause, in stretches. The last of them is under way.
  stretches: List<List<Int>> = [],

  // The same in clumps, since the input was last steady, and the stretches begun in the last one.
  clumps: List<List<Int>> = [],
  clump_stretches: Int = 0,

  // The last three, as they were when this stretch began.
  judged_clumps: List<List<Int>> = [],

  // The items that are coming in a rush, the largest such group of late, and the usual gap.
  group: Group = Group { size: 0 },
  largest: Group = Group { size: 1 },
  usual_apart_us: Int = 0,

  // How many stretches have begun, and how many had at each drop.
  stretch_count: Int = 0,
  drops: List<Int> = [],
}

data Group {
  size: Int,

  // When it began: the size of the largest recent one, and whether there was no recent drop.
  usual_size: Int = 1,
  was_calm: Bool = true,

  // How many stretches had begun at its last item, and the drops before its first extra one.
  stretch_count: Int = 0,
  earlier_drops: Int = 0,
}

fn PlainPipeline.length_ms(self, stretch: Int) -> Int {
  @stretches[stretch + 1][0] - @stretches[stretch][0]
}

fn PlainPipeline.arrive(edit self, now_ms: Int, interval_ms: Int) {
  @offered += 1
  latest = @stretches.size - 1
  times = @stretches.last() else []
  silence_ms = now_ms - (times.last() else now_ms)
  is_rushed = silence_ms * 2000 <= @usual_apart_us
  if times.is_empty() or (latest > 0 and silence_ms > 4 * @length_ms(latest - 1)) {
    @stretches = [[now_ms]]
  } else if times.size >= 8 and now_ms - times[0] >= 4 * interval_ms and silence_ms > 0 {
    @stretches.push([now_ms])
    gaps_us = List.filled_by(latest + 1, at => @length_ms(at) * 1000 / @stretches[at].size)
    @usual_apart_us = gaps_us.last_items(7).max() else never
  } else {
    @stretches[latest].push(now_ms)
  }

  clump = @clumps.last() else []
  if clump.is_empty() or @clump_stretches > 32 {
    @clumps = [[now_ms]]
    @clump_stretches = 0
  } else if clump.size >= 8 and silence_ms * clump.size > 4 * (clump[clump.size - 1] - clump[0]) {
    @clumps.push([now_ms])
    @clump_stretches = 0
  } else {
    @clumps[@clumps.size - 1].push(now_ms)
  }

  if @stretches[@stretches.size - 1].size == 1 {
    @clump_stretches += 1
    @judged_clumps = @clumps.last_items(3)
    @stretch_count += 1
  }

  @join_group(is_rushed)
}

fn PlainPipeline.join_group(edit self, is_rushed: Bool) {
  stretch_count = @stretch_count
  if not is_rushed {
    if stretch_count - @largest.stretch_count >= 16 {
      @largest = Group { size: @group.size, was_calm: false, stretch_count }
    }

    was_calm = @drops.all(count => stretch_count - count >= 16)
    @group = Group { size: 0, usual_size: @largest.size, was_calm }
  }

  if @group.size <= @group.usual_size { @group.earlier_drops = @drops.size }
  @group.size += 1
  if @group.size >= @group.usual_size { @largest = Group { ..@group, stretch_count } }
}

// Whether a single burst accounts for the next drop.
fn PlainPipeline.has_burst(self) -> Bool {
  @largest.was_calm and @drops.size - @largest.earlier_drops < @largest.size - @largest.usual_size
}

fn are_too_fast(clumps: [List<Int>], work_us: Int) -> Bool {
  [a, b, c] = clumps else return false
  [(a.size, b[0] - a[0]), (b.size, c[0] - b[0]), (c.size, c[c.size - 1] - c[0])].all(
    ((items, ms)) => items * work_us > ms * 1000
  )
}

fn PlainPipeline.is_overloaded(self, work_us: Int) -> Bool {
  verdicts =
    List.filled_by(@stretches.size - 1, at => @stretches[at].size * work_us > @length_ms(at) * 1000)
  recent = verdicts.last_items(7)
  too_fast = recent.count(is_too_fast => is_too_fast)
  (too_fast >= 2 and too_fast * 2 > recent.size) or are_too_fast(@judged_clumps, work_us)
}

// The positions that may be blamed for a drop. There's just one, unless costs are so uneven that it
// depends on how they're averaged.
fn Plain.suspects(self, pipeline: PlainPipeline) -> List<Int> {
  stages = @stages[pipeline.first..pipeline.end]
  var backlog: List<Int> = [0]
  for at in 1..stages.size {
    is_over_half = stages[at].queue.size * 2 > stages[at].plan.capacity
    if backlog.has(at - 1) and (is_over_half or stages[at - 1].saved_ns > 0) { backlog.push(at) }
  }

  backlog.retain(at => stages[at].saved_ns == 0)
  neediest = backlog.max_by(at => (@controller.request(pipeline.first + at), at)) else never
  holding_up = if pipeline.has_burst() { 0 } else { neediest }
  costliest = stages.find_max_by(stage => stage.cost_us) else never
  work_us = stages.sum(stage => stage.cost_us)
  if @is_even {
    [if pipeline.is_overloaded(work_us) { costliest } else { holding_up }]
  } else if pipeline.is_overloaded(3 * work_us) {
    [costliest, holding_up]
  } else {
    [holding_up]
  }
}

fn blame(simulation: Simulation, at: Size) -> List<Int> {
  simulation.report(at).stages.map(stage => stage.blamed)
}

fn Plain.offer_to_both(
  edit self,
  edit pipeline: PlainPipeline,
  edit simulation: Simulation,
  at: Size,
) {
  item = pipeline.offered
  pipeline.arrive(@now_ms, @controller.interval_ms)
  var expected = blame(simulation, at)
  var is_accepted = @stages[pipeline.first].accept(item)
  if not is_accepted and @stages[pipeline.first].kind == :batch {
    @stages[pipeline.first].waiting.push(item)
    is_accepted = true
  }

  expect simulation.offer(at, item) == is_accepted

  blamed = blame(simulation, at)
  if not is_accepted {
    suspects = @suspects(pipeline)
    pipeline.drops.push(pipeline.stretch_count)
    culprit = suspects.first_where(suspect => blamed[suspect] > expected[suspect]) else suspects[0]
    expected[culprit] += 1
  }

  expect blamed == expected
}

type OneOfSix = Int where 0 <= it <= 5
data Change { stage: OneOfSix, minimum: Share }

fn Plain.change_both(edit self, edit simulation: Simulation, change: Change) {
  Change { stage, minimum } = change
  pipeline = @stages[stage].pipeline
  position = @stages[..stage].count(each => each.pipeline == pipeline)
  total = @stages.sum(each => each.latest_minimum) - @stages[stage].latest_minimum + minimum
  if total > whole {
    refusal = Overcommitted { total }
    expect simulation.set_minimum(pipeline, position, minimum) fails refusal
  } else {
    simulation.set_minimum(pipeline, position, minimum)
    @controller.set_minimum(stage, minimum)
    @stages[stage].latest_minimum = minimum
  }
}

fn Plain.job_bottleneck(self, stages: [PlainStage]) -> Int? {
  if stages.all(stage => stage.busy() == 0s) { return none }
  var named = stages.find_max_by(stage => stage.busy().micros()) else never
  blocked_at_ns = stages[named].blocked_at_ns else return named
  if @now_ms * 1_000_000 - blocked_at_ns > stages[named].busy_ns {
    while stages[named].blocked_at_ns is not none { named += 1 }
  }

  named
}

fn Plain.expect_report(self, pipeline: PlainPipeline, report: Report) {
  stages = @stages[pipeline.first..pipeline.end]
  expect report.kind == stages[0].kind and report.waiting == stages[0].waiting.size
  expect report.entered == pipeline.offered - report.waiting
    and report.dropped == pipeline.drops.size
  expect report.finished == stages[stages.size - 1].finished
  expect report.latest_finish == stages[stages.size - 1].latest_finish
  expect report.inside == stages.sum(stage => stage.queue.size)
  expect report.stages.sum(stage => stage.blamed) == report.dropped
  expect report.stages.size == stages.size
  if report.kind == :batch { expect report.bottleneck() == @job_bottleneck(stages) }
  for position, stage in report.stages {
    at = pipeline.first + position
    expect stage.name == "stage {at}"
    expect stage.queued == @stages[at].queue.size
    expect stage.busy.micros() == @stages[at].busy_ns / 1000
    expect stage.borrowed.micros() == @stages[at].borrowed_ns / 1000
    expect stage.share == @controller.share(at) and stage.need == @controller.need(at)
    blocked_at_ns = @stages[at].blocked_at_ns else (@now_ms * 1_000_000)
    expect stage.blocked_for.micros() == @now_ms * 1000 - blocked_at_ns / 1000
    expect stage.period_ms == @controller.period_ms(at)
    expect stage.minimum == @controller.minimum(at) and stage.share >= stage.minimum
    expect stage.latest_minimum == @stages[at].latest_minimum
  }
}

// Some items arrive at each pipeline, and then time passes. The simulation is stopped on the way,
// at a time that needn't be a whole millisecond.
type Few = Int where 0 <= it <= 8
data Step { arrivals: [Few; 3], run_ms: Few, pause_us: Micros }
type Steps = List<Step> where 1 <= it.size <= 10

// How many of the six stages are in the first pipeline.
type Split = Int where 1 <= it <= 5

// Each pipeline has as many stages as `sizes` says. One of the changes is tried before each step.
fn compare(
  plans: [Plan; 6],
  steps: Steps,
  sizes: [Int],
  kinds: [PipelineKind],
  is_even: Bool,
  interval_ms: Period,
  changes: [Change] = [],
) {
  var pipelines = List.filled_by(sizes.size, at => PlainPipeline {
    first: sizes[..at].sum(),
    end: sizes[..at + 1].sum(),
  })

  owners = List.filled_by(6, at => pipelines.count(pipeline => pipeline.end <= at))

  // Costs and times grow with a long interval, so that there are as many adjustments.
  scale = max(interval_ms / 8, 1)
  stages = List.filled_by(6, at => Stage {
    name: "stage {at}",
    capacity: plans[at].capacity,
    cost: cost(_, plans[at].cost_us * scale, is_even),
    minimum: plans[at].minimum,
    importance: plans[at].importance,
  })

  lines = pipelines.map(pipeline => copy stages[pipeline.first..pipeline.end])
  var simulation = Simulation.new(lines, interval_ms, kinds)
  terms = List.filled_by(6, at => Terms {
    minimum: plans[at].minimum,
    importance: plans[at].importance,
    is_batch: kinds[owners[at]] == :batch,
  })

  var plain = Plain {
    controller: Controller.new(terms, interval_ms),
    stages: List.filled_by(6, at => PlainStage {
      plan: plans[at],
      cost_us: plans[at].cost_us * scale,
      pipeline: owners[at],
      kind: kinds[owners[at]],
      is_last: at + 1 == pipelines[owners[at]].end,
      latest_minimum: plans[at].minimum,
    }),
    is_even,
  }

  for round in 0..60 {
    step = steps[round % steps.size]
    if changes.get(round) is some(change) { plain.change_both(edit simulation, change) }
    for at, arrivals in step.arrivals[..sizes.size] {
      for _ in 0..arrivals { plain.offer_to_both(edit pipelines[at], edit simulation, at) }
    }

    run_ms = step.run_ms * scale
    pause = min(step.pause_us * 1us, run_ms * 1ms)
    simulation.run_for(pause)
    simulation.run_for(run_ms * 1ms - pause)
    for _ in 0..run_ms { plain.run_one_ms() }
    for at, pipeline in pipelines { plain.expect_report(pipeline, simulation.report(at)) }
  }
}

test "the simulation agrees with a plain dispatcher, at every interval" (
  plans: [Plan; 6],
  steps: Steps,
  split: Split,
) {
  set_time_limit(120s)
  for power in 0..=10 {
    for is_even in [true, false] {
      compare(plans, steps, [split, 6 - split], [:plain, :plain], is_even, 1 << power)
    }
  }
}

type Power = Int where 0 <= it <= 10

test "they agree for pipelines of every kind" (
  plans: [Plan; 6],
  steps: Steps,
  split: Split,
  is_even: Bool,
  power: Power,
) {
  set_time_limit(120s)
  for first in PipelineKind.all {
    for second in PipelineKind.all {
      compare(plans, steps, [split, 6 - split], [first, second], is_even, 1 << power)
    }
  }
}

// Most minimums are 0, so that batch jobs often gain their first one or lose their last.
test "they agree while minimums are changed" (
  plans: [Plan; 6],
  steps: Steps,
  is_even: Bool,
  power: Power,
  seed: u32,
) {
  set_time_limit(120s)
  var rng = random.new(seed)
  var starts = plans
  for edit plan in starts { plan.minimum *= rng.below(2) }
  changes = List.filled_by(60, _ => Change {
    stage: rng.below(6),
    minimum: if rng.chance(0.4) { rng.below(percent(80)) } else { 0 },
  })

  for kind in PipelineKind.all {
    for kinds in [[kind, :batch, :batch], [:batch, kind, :plain], [:borrowing, kind, :plain]] {
      compare(starts, steps, [2, 1, 3], kinds, is_even, 1 << power, changes)
    }
  }
}
