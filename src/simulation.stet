// Runs pipelines on one simulated processor, with the shares and periods that a controller gives.
//
// In each of its periods a stage gets a budget of time, which it loses if it doesn't use it. The
// processor goes to the stage with the shortest period that has both work and budget, or on a tie
// to the one that was listed first. If there's none, it's lent to a stage that has work and may
// borrow, in the order that lending.stet gives. The clock jumps from one event to the next.

must only panic explicitly

part proofs/simulation

import ./blame { Blame }
import ./controller { Controller, Overcommitted, Terms, first_shares_fit }
import ./feedback { Level, Reading }
import ./lending { Borrower, BorrowerClass, borrows_first, class_of }
import ./pipeline { Pipeline, PipelineKind }
import ./report { Report, StageReport }
import ./units { Capacity, Importance, Period, Share, Used, nanoseconds, whole }

pub data Stage {
  name: Text,

  // The size of the queue before it.
  capacity: Capacity,

  // The processor time that it takes for an item, which mustn't be negative. The controller never
  // sees this. It's called twice for an item that's accepted, or once in a batch pipeline, and
  // never for one that's dropped or still waiting.
  cost: fn(Int) -> Duration,
  minimum: Share = 0,
  importance: Importance = 5,
}

pub data EmptyPipeline { pipeline: Size }

EmptyPipeline is Shown {
  fn text(self) -> Text { "pipeline {@pipeline} has no stages" }
}

// A stage as it runs. Times are in nanoseconds, since millionths of a millisecond are whole there.
type Worker {
  name: Text,
  pipeline: Size,
  position: Size,
  cost: fn(Int) -> Duration,
  kind: PipelineKind,
  budget_ns: Int = 0,
  busy_ns: Int = 0,

  // The parts of `busy_ns` that it borrowed, and that the controller has been told of.
  borrowed_ns: Int = 0,
  told_ns: Int = 0,

  // What's left to do of its current item, once it has started. A Duration can pass 2^63 ns.
  work_ns: i128? = none,

  // When it last finished an item.
  latest_finish: Duration? = none,

  // Whether it's in `ready`, and in `borrowers`.
  is_listed: Bool = false,
  is_borrower: Bool = false,
}
  claim 0 <= @borrowed_ns <= @busy_ns and 0 <= @told_ns <= @busy_ns
  claim if @kind == :plain { @borrowed_ns == 0 }
  claim if @work_ns is some(left_ns) { left_ns > 0 }

// A worker's place in the line for the processor.
type Turn { period: Period, worker: Size }

fn goes_first(a: Turn, b: Turn) -> Bool { (a.period, a.worker) < (b.period, b.worker) }

pub type Simulation {
  controller: Controller,
  pipelines: List<Pipeline>,

  // One for each pipeline.
  blames: List<Blame>,

  // The stages of all the pipelines, in order. The controller numbers them the same way.
  workers: List<Worker>,

  // Where each pipeline's stages begin among the workers.
  first_workers: List<Size>,

  // What each stage of each pipeline was set up with.
  declared: ProofOnly<List<List<Stage>>>,
  declared_kinds: ProofOnly<List<PipelineKind>>,

  // These are only kept so that an adjustment needn't allocate them. If every pipeline is plain,
  // `used` is empty.
  readings: List<Reading>,
  used: List<Used?>,

  // Exactly the workers that have work and budget. Only its own running can take either from one.
  ready: Heap<Turn> = Heap(),
  shortest_period: Period = 1,

  // All the workers that have work and may borrow. One that runs out stays until it's first.
  borrowers: Heap<Borrower> = Heap(),

  // Each pipeline's class as a borrower, and whether those have to be worked out at the next
  // adjustment. They do at the first, which comes before anything is lent, and after a batch
  // pipeline's minimums have changed.
  classes: List<BorrowerClass>,
  must_reorder: Bool = true,

  // The time that has been simulated.
  pub readonly now: Duration = 0s,
}
  claim @now >= 0s

  // The lists all line up with the declared stages.
  claim @first_workers.size == @declared.size and @pipelines.size == @declared.size
  claim every at, pipeline in @pipelines { pipeline.stage_count() == @declared[at].size }
  claim every at, pipeline in @pipelines { pipeline.capacities() == capacities(@declared[at]) }
  claim @blames.size == @declared.size and @classes.size == @declared.size
  claim every at, blame in @blames { blame.stage_count() == @declared[at].size }
  claim @controller.stage_count() == @workers.size and @readings.size == @workers.size
  claim @used.is_empty() or @used.size == @workers.size
  claim every at, first in @first_workers { first == stage_count(@declared[..at]) }
  claim stages_have_workers(@declared, @first_workers, @workers)
  claim workers_have_stages(@declared, @first_workers, @workers)

  // The controller holds each stage's own importance, and knows if it's batch.
  claim every worker in @workers { worker.kind == kind_of(@declared_kinds, worker.pipeline) }
  claim every index, worker in @workers {
    @controller.terms(index).importance == @declared[worker.pipeline][worker.position].importance
      and @controller.terms(index).is_batch == (worker.kind == :batch)
  }

  // A batch pipeline drops nothing, and no other keeps anything waiting.
  claim every at, pipeline in @pipelines {
    if kind_of(@declared_kinds, at) == :batch {
      pipeline.dropped == 0
    } else {
      pipeline.waiting() == 0
    }
  }

  // A worker is in line at most once, and only while it has work, room and budget.
  claim is_line_of(@ready.items(), @workers)
  claim every worker in @workers {
    if worker.is_listed { worker.can_run(@pipelines[worker.pipeline]) }
  }

  claim are_borrowers_of(@borrowers.items(), @workers)

  // A budget is never more than the time that its share stands for in one period.
  claim every index, worker in @workers {
    0 <= worker.budget_ns <= @controller.share(index) * @controller.period_ms(index)
  }

  claim every method {
    identical(@declared, old @declared) and @declared_kinds == old @declared_kinds
  }

  // Nobody who could use the processor is left out of line. That holds from the start.
  claim every method {
    if (old self).is_lined_up() { @is_lined_up() }
  }

  // Only an adjustment changes a share or a minimum in force. `set_minimum` has its own claims.
  claim every method except [adjust, run_for, set_minimum] { @controller == old @controller }
  claim every method except [set_minimum] { follows_minimums(@controller, old @controller) }

  // Only an offer changes what has been offered, what was dropped or who is blamed.
  claim every method except [offer] { has_only_worked(@pipelines, old @pipelines) }

  claim every method except [offer] {
    if @has_work_to_lend_to() { (old self).has_work_to_lend_to() }
  }

  claim every method except [run, lend, dispatch, run_for] {
    busy_ns(@workers) == busy_ns(old @workers)
  }

// Each pipeline is a list of stages, in the order that items go through them. They're all plain,
// unless `kinds` has a kind for each.
pub fn Simulation.new(
  pipelines: [List<Stage>],
  interval_ms: Period = 32,
  kinds: [PipelineKind] = [],
) -> Simulation fails EmptyPipeline | Overcommitted {
  require kinds.is_empty() or kinds.size == pipelines.size
  claim if succeeds {
    identical(result.declared, pipelines) and result.declared_kinds == kinds
  }

  claim if succeeds { result.is_lined_up() }
  claim if succeeds {
    every index, worker in result.workers {
      result.controller.minimum(index) == pipelines[worker.pipeline][worker.position].minimum
        and result.controller.latest_minimum(index) == result.controller.minimum(index)
    }
  }

  claim fails == (pipelines.any(stages => stages.is_empty()) or minimums(pipelines) > whole)

  if pipelines.find_where(stages => stages.is_empty()) is some(pipeline) {
    fail EmptyPipeline { pipeline }
  }

  var terms = List<Terms>(), workers = List<Worker>(), readings = List<Reading>()
  var first_workers = List<Size>()
  for pipeline, stages in pipelines {
    invariant first_workers.size == pipeline and workers.size == stage_count(pipelines[..pipeline])
    invariant every at, first in first_workers { first == stage_count(pipelines[..at]) }
    invariant terms.size == workers.size and readings.size == workers.size
    invariant every worker in workers { worker.is_new() }
    invariant terms.sum(each => each.minimum) == minimums(pipelines[..pipeline])
    invariant stages_have_workers(pipelines[..pipeline], first_workers, workers)
    invariant workers_have_stages(pipelines, first_workers, workers)
    invariant every index, worker in workers {
      terms[index] == pipelines[worker.pipeline][worker.position].terms(worker.kind)
        and worker.kind == kind_of(kinds, worker.pipeline)
    }

    kind = kinds.get(pipeline) else PipelineKind.plain
    first_workers.push(workers.size)
    for position, stage in stages {
      invariant terms.size == workers.size and readings.size == workers.size
      invariant every worker in workers { worker.is_new() }
      invariant terms.sum(each => each.minimum)
        == minimums(pipelines[..pipeline]) + stages[..position].sum(each => each.minimum)
      invariant workers.size == first_workers[pipeline] + position
      invariant every index in first_workers[pipeline]..workers.size {
        workers[index].pipeline == pipeline
      }

      invariant stages_have_workers(pipelines[..pipeline], first_workers, workers)
      invariant workers_have_stages(pipelines, first_workers, workers)
      invariant every index, worker in workers {
        terms[index] == pipelines[worker.pipeline][worker.position].terms(worker.kind)
          and worker.kind == kind_of(kinds, worker.pipeline)
      }

      terms.push(Terms {
        minimum: stage.minimum,
        importance: stage.importance,
        is_batch: kind == :batch,
      })

      workers.push(Worker { name: stage.name, pipeline, position, cost: stage.cost, kind })

      readings.push(Reading { input: Level { size: 0, capacity: stage.capacity } })
    }
  }

  Simulation {
    controller: Controller.new(terms, interval_ms),
    pipelines: pipelines.map(stages => Pipeline.new(stages.map(stage => stage.capacity))),
    blames: pipelines.map(stages => Blame.new(stages.size)),
    workers,
    first_workers,
    declared: proof_only(pipelines),
    declared_kinds: proof_only(kinds),
    classes: List.filled(pipelines.size, :borrowing),
    readings,
    used: if kinds.all(kind => kind == :plain) { [] } else { List.filled(workers.size, none) },
  }
}

// Gives a pipeline an item, which is a number of your choice for the stages' `cost` functions.
// Returns false if its first queue was full, and the item was dropped. A batch pipeline keeps it
// waiting instead.
pub fn Simulation.offer(edit self, pipeline: Size, item: Int) -> ignorable Bool {
  require pipeline < @pipelines.size

  spec had_room = (old @pipelines)[pipeline].has_room()
  spec waits = not had_room and kind_of(old @declared_kinds, pipeline) == :batch
  claim result == (had_room or waits)
  claim @pipelines[pipeline].waiting() == (old @pipelines)[pipeline].waiting() + Int(waits)
  claim @pipelines[pipeline].finished == old @pipelines[pipeline].finished
  claim @pipelines[pipeline].entered == old @pipelines[pipeline].entered + Int(not waits)
  claim @pipelines[pipeline].dropped == old @pipelines[pipeline].dropped + Int(not result)

  // A drop is blamed on exactly one stage of its own pipeline, and no other blame changes.
  spec before = old @pipelines[pipeline].blamed
  claim if result {
    @pipelines[pipeline].blamed == before
  } else {
    any at in 0..before.size {
      @pipelines[pipeline].blamed == before.with_item_at(at, before[at] + 1)
    }
  }

  claim every other in 0..@pipelines.size {
    other == pipeline or identical(@pipelines[other], (old @pipelines)[other])
  }

  first = @first_workers[pipeline]
  if @workers[first].kind == :batch {
    edit batch = @pipelines[pipeline]
    if batch.has_room() { batch.accept(item) } else { batch.keep_waiting(item) }
    @wake(first)
    return true
  }

  @blames[pipeline].note_offered(@now, @pipelines[pipeline], @controller, first)
  is_accepted = @pipelines[pipeline].has_room()
  if is_accepted {
    @pipelines[pipeline].accept(item)
    for position in 0..@pipelines[pipeline].stage_count() {
      cost = @workers[first + position].cost(item)
      @blames[pipeline].note_cost(@pipelines[pipeline], position, cost)
    }

    @wake(first)
  } else {
    culprit = @blames[pipeline].choose(@pipelines[pipeline], @controller, first)
    @pipelines[pipeline].refuse(culprit)
  }

  is_accepted
}

// Changes the minimum of the stage at `position` in a pipeline, from the next adjustment. A blocked
// stage never gains, so a minimum that's above its share waits until one finds room in its output.
pub fn Simulation.set_minimum(edit self, pipeline: Size, position: Size, minimum: Share)
    fails Overcommitted {
  require pipeline < @pipelines.size, position < @pipelines[pipeline].stage_count()

  spec changed = (old @first_workers)[pipeline] + position
  spec asked = (old @controller).total_with(changed, minimum)
  claim if asked > whole {
    fails Overcommitted(refusal) and refusal.total == asked
  } else {
    succeeds
  }

  claim if fails or minimum == (old @controller).latest_minimum(changed) {
    identical(self, old self)
  }

  claim every each in 0..@workers.size {
    @controller.latest_minimum(each)
      == if succeeds and each == changed { minimum } else { (old @controller).latest_minimum(each) }
  }

  // No share, budget, item, progress or count is touched.
  claim @controller.has_same_grants(old @controller)
  claim identical(self, Simulation {
    ..old self,
    controller: @controller,
    must_reorder: @must_reorder,
  })

  index = @first_workers[pipeline] + position
  if minimum == @controller.latest_minimum(index) { return }
  @controller.set_minimum(index, minimum)
  if @workers[index].kind == :batch { @must_reorder = true }
}

pub fn Simulation.report(self, pipeline: Size) -> Report {
  require pipeline < @pipelines.size
  claim result.entered == result.finished + result.inside + result.dropped
  claim result.stages.sum(stage => stage.blamed) == result.dropped
  claim result.stages.map(stage => stage.blamed) == @pipelines[pipeline].blamed
  claim result.finished == @pipelines[pipeline].finished
  claim result.waiting == @pipelines[pipeline].waiting()
  claim result.entered == @pipelines[pipeline].entered
    and result.dropped == @pipelines[pipeline].dropped

  claim result.stages.size == @declared[pipeline].size
  claim every position, stage in result.stages {
    stage.share == @controller.share(@first_workers[pipeline] + position)
  }

  claim every position, stage in result.stages {
    stage.minimum == @controller.minimum(@first_workers[pipeline] + position)
      and stage.latest_minimum == @controller.latest_minimum(@first_workers[pipeline] + position)
  }

  claim every stage in result.stages { stage.share >= stage.minimum }

  claim every position, stage in result.stages {
    stage.busy.micros() == @workers[@first_workers[pipeline] + position].busy_ns / 1000
  }

  claim every position, stage in result.stages {
    stage.queued <= stage.capacity and stage.capacity == @declared[pipeline][position].capacity
  }

  claim result.kind == kind_of(@declared_kinds, pipeline)
  claim if result.kind == :batch { result.dropped == 0 } else { result.waiting == 0 }
  claim every stage in result.stages {
    if result.kind == :batch { stage.share == stage.minimum }
  }

  claim every stage in result.stages {
    0s <= stage.borrowed <= (if result.kind == :plain { 0s } else { stage.busy })
  }

  // What's counted as inside is what the queues show.
  claim every position, stage in result.stages {
    stage.queued == @pipelines[pipeline].level(position).size
  }

  claim result.inside == result.stages.sum(stage => stage.queued)

  counts = @pipelines[pipeline]
  first = @first_workers[pipeline]
  Report {
    entered: counts.entered,
    finished: counts.finished,
    inside: counts.inside(),
    dropped: counts.dropped,
    stages: List.filled_by(
      counts.stage_count(),
      position => @stage_report(counts, position, first + position),
    ),
    kind: @workers[first].kind,
    waiting: counts.waiting(),
    latest_finish: @workers[first + counts.stage_count() - 1].latest_finish,
  }
}

fn Simulation.stage_report(self, pipeline: Pipeline, position: Size, index: Size) -> StageReport {
  require position < pipeline.stage_count(), index < @workers.size

  worker = @workers[index]
  level = pipeline.level(position)

  // Only a stage's own item can fill its output, and it then finishes no more until there's room.
  blocked_at = if pipeline.reading(position).output_is_full() { worker.latest_finish } else { none }
  StageReport {
    name: worker.name,
    share: @controller.share(index),
    period_ms: @controller.period_ms(index),
    need: @controller.need(index),
    queued: level.size,
    capacity: level.capacity,
    busy: worker.busy_ns / 1000 * 1us,
    blamed: pipeline.blamed[position],
    borrowed: worker.borrowed_ns / 1000 * 1us,
    minimum: @controller.minimum(index),
    latest_minimum: @controller.latest_minimum(index),
    blocked_for: @now - (blocked_at else @now),
  }
}

// Lets time pass. The results don't depend on how it's divided among calls.
pub fn Simulation.run_for(edit self, time: Duration) {
  require time >= 0s
  claim terminates
  claim @now == old @now + time
  claim busy_ns(@workers) <= busy_ns(old @workers) + time.micros() * 1000

  // While a borrowing or batch stage still has work, the processor hasn't been idle at all.
  claim if (old self).is_lined_up() and @has_work_to_lend_to() {
    busy_ns(@workers) == busy_ns(old @workers) + (@now.micros() - (old @now).micros()) * 1000
  }

  claim never uses Controller.adjust except [Simulation.adjust]
  claim if Simulation.adjust never called { @controller == old @controller }

  end = @now + time
  while @now < end {
    decreases end.micros() - @now.micros()
    invariant busy_ns(@workers) - busy_ns(old @workers)
      <= (@now.micros() - (old @now).micros()) * 1000
    invariant if (old self).is_lined_up() { @is_lined_up() }
    invariant if (old self).is_lined_up() and @has_work_to_lend_to() {
      busy_ns(@workers) == busy_ns(old @workers) + (@now.micros() - (old @now).micros()) * 1000
    }

    if is_boundary(@now, @controller.interval_ms) {
      @adjust()
      if @must_reorder { @reorder_borrowers() }
    }

    if is_boundary(@now, @shortest_period) { @renew_budgets() }

    until_boundary = @shortest_period * 1ms - since_boundary(@now, @shortest_period)
    next = min(end, @now + until_boundary)
    @dispatch((next - @now).micros() * 1000)
    @now = next
  }
}

fn since_boundary(now: Duration, period: Period) -> Duration {
  claim if now >= 0s { 0s <= result < period * 1ms }
  claim if now >= 0s { result.micros() == now.micros() % (period * 1000) }

  // A period is a power of two, so a mask saves a division.
  now - (now.ms() & ~(period - 1)) * 1ms
}

fn is_boundary(now: Duration, period: Period) -> Bool { since_boundary(now, period) == 0s }

fn Simulation.adjust(edit self) {
  claim never allocates

  // The controller is adjusted once, with each stage's own queues as they are now.
  claim Controller.adjust.calls.size == 1
  claim before Controller.adjust(_, readings, _) {
    readings.size == (old @workers).size and every index, worker in old @workers {
      (old @pipelines)[worker.pipeline].is_reading_of(worker.position, readings[index])
    }
  }

  claim every index, worker in old @workers {
    if (old @pipelines)[worker.pipeline].is_blocked(worker.position) {
      @controller.share(index) <= (old @controller).share(index)
    }
  }

  // Each latest minimum comes into force, unless it would raise a blocked stage's share.
  claim every index, worker in old @workers {
    @controller.minimum(index) == @controller.latest_minimum(index)
      or ((old @pipelines)[worker.pipeline].is_blocked(worker.position)
        and @controller.latest_minimum(index) > (old @controller).share(index))
  }

  // Whatever the new minimums, no progress or time that has been counted is lost.
  claim every index, worker in old @workers {
    @workers[index].work_ns == worker.work_ns
      and @workers[index].busy_ns == worker.busy_ns
      and @workers[index].borrowed_ns == worker.borrowed_ns
  }

  for index, worker in @workers {
    @readings[index] = @pipelines[worker.pipeline].reading(worker.position)
    own_ns = worker.busy_ns - worker.borrowed_ns
    minimum = @controller.minimum(index)
    @blames[worker.pipeline].note_interval(
      worker.position,
      @readings[index],
      own_ns,
      minimum,
      @controller.interval_ms,
    )
  }

  for index in 0..@used.size { @used[index] = @workers[index].tell_used() }
  @controller.adjust(@readings, @used)
  for edit pipeline in @pipelines { pipeline.forget_swings() }

  // Periods may have changed, so the line is formed again as budgets are renewed.
  @ready.clear()
  @shortest_period = @controller.interval_ms
  for index in 0..@workers.size {
    @workers[index].is_listed = false
    @workers[index].budget_ns = 0
    @shortest_period = min(@shortest_period, @controller.period_ms(index))
  }
}

fn Simulation.reorder_borrowers(edit self) {
  // No budget, progress or count is touched.
  claim identical(@workers, old @workers)

  is_all_batch = @workers.all(worker => worker.kind == :batch)
  for pipeline in 0..@pipelines.size {
    kind = @workers[@first_workers[pipeline]].kind
    @classes[pipeline] = class_of(kind, @has_minimums(pipeline), is_all_batch)
  }

  var borrowers = replace(edit @borrowers, Heap()).into_list()
  for edit borrower in borrowers {
    borrower.class = @classes[@workers[borrower.worker].pipeline]
  }

  @borrowers = Heap.of(borrowers, borrows_first)
  @must_reorder = false
}

// A minimum that's still waiting for a blocked stage counts, since holding that job up would put it
// off.
fn Simulation.has_minimums(self, pipeline: Size) -> Bool {
  require pipeline < @pipelines.size

  first = @first_workers[pipeline]
  for index in first..first + @pipelines[pipeline].stage_count() {
    if @controller.latest_minimum(index) > 0 { return true }
  }

  false
}

// The time that it has used since it was last asked, unless it's plain. A part of a microsecond is
// left for the next time.
fn Worker.tell_used(edit self) -> Used? {
  if @kind == :plain { return none }
  used_us = (@busy_ns - @told_ns) / 1000
  @told_ns += used_us * 1000
  used_us * 1us
}

fn Simulation.renew_budgets(edit self) {
  claim every index in 0..@workers.size { @is_renewed(index, (old @workers)[index].budget_ns) }

  for index in 0..@workers.size {
    // The prover can find this one by itself, but only after a long search.
    invariant if (old self).is_lined_up() { @is_lined_up() }
    invariant every done in 0..index { @is_renewed(done, (old @workers)[done].budget_ns) }
    invariant every rest in index..@workers.size {
      @workers[rest].budget_ns == (old @workers)[rest].budget_ns
    }

    period = @controller.period_ms(index)
    if is_boundary(@now, period) {
      @workers[index].budget_ns = @controller.share(index) * period
      @join_ready(index)
    }
  }
}

inline fn Worker.can_run(self, pipeline: Pipeline) -> Bool {
  proved require @position < pipeline.stage_count()

  @budget_ns > 0 and pipeline.can_work(@position)
}

fn Worker.can_borrow(self, pipeline: Pipeline) -> Bool {
  proved require @position < pipeline.stage_count()

  @kind != :plain and pipeline.can_work(@position)
}

// Puts a worker that may have gained work or room in the lines where it belongs. It's split up so
// that a plain pipeline's part is inlined, which saves over a tenth of a run's time.
inline fn Simulation.wake(edit self, index: Size) {
  proved require index < @workers.size
  claim every at in 0..@workers.size {
    if at == index or (old self).is_in_line(at) { @is_in_line(at) }
  }

  @join_ready(index)
  if @workers[index].kind != :plain { @join_borrowers(index) }
}

inline fn Simulation.join_ready(edit self, index: Size) {
  proved require index < @workers.size

  edit worker = @workers[index]
  if worker.is_listed or not worker.can_run(@pipelines[worker.pipeline]) { return }
  worker.is_listed = true
  @ready.push(Turn { period: @controller.period_ms(index), worker: index }, goes_first)
}

fn Simulation.join_borrowers(edit self, index: Size) {
  proved require index < @workers.size

  edit worker = @workers[index]
  if worker.is_borrower or not worker.can_borrow(@pipelines[worker.pipeline]) { return }
  worker.is_borrower = true
  borrower = Borrower {
    class: @classes[worker.pipeline],
    importance: @controller.terms(index).importance,
    pipeline: worker.pipeline,
    worker: index,
  }

  @borrowers.push(borrower, borrows_first)
}

// Hands out a stretch of time in which no period ends.
fn Simulation.dispatch(edit self, time_ns: Int) {
  proved require time_ns >= 0
  claim has_only_spent(@workers, old @workers)
  claim busy_ns(@workers) <= busy_ns(old @workers) + time_ns

  // No time is left unused while anyone could use it.
  claim if (old self).is_lined_up() and (@has_budgeted_work() or @has_work_to_lend_to()) {
    busy_ns(@workers) == busy_ns(old @workers) + time_ns
  }

  claim terminates

  var at_ns = 0
  while at_ns < time_ns {
    // An item may cost nothing, but then it moves on.
    decreases (time_ns - at_ns, moves_left(@pipelines), @borrowers.size)
    invariant 0 <= at_ns <= time_ns and busy_ns(@workers) == busy_ns(old @workers) + at_ns
    invariant has_only_spent(@workers, old @workers)
    invariant if (old self).is_lined_up() { @is_lined_up() }
    invariant if @has_work_to_lend_to() { (old self).has_work_to_lend_to() }

    if @ready.peek() is some(turn) {
      at_ns = @run(turn.worker, at_ns, time_ns, is_borrowing: false)
    } else if @borrowers.is_empty() {
      return
    } else {
      at_ns = @lend(at_ns, time_ns)
    }
  }
}

// Runs the first borrower, or takes it out of line if it has nothing to do.
fn Simulation.lend(edit self, from_ns: Int, until_ns: Int) -> Int {
  proved require 0 <= from_ns < until_ns, @ready.is_empty(), not @borrowers.is_empty()

  index = @borrowers.peek()?.worker else never
  edit worker = @workers[index]
  if worker.can_borrow(@pipelines[worker.pipeline]) {
    return @run(index, from_ns, until_ns, is_borrowing: true)
  }

  worker.is_borrower = false
  @borrowers.pop(borrows_first)
  from_ns
}

// Gives a worker the processor for at most one item, and returns when it stopped. Times are counted
// from `now`.
inline fn Simulation.run(
  edit self,
  index: Size,
  from_ns: Int,
  until_ns: Int,
  is_borrowing: Bool,
) -> Int {
  proved require index < @workers.size, 0 <= from_ns < until_ns
  proved require if is_borrowing {
    @ready.is_empty() and @workers[index].can_borrow(@pipelines[@workers[index].pipeline])
  } else {
    @ready.peek()?.worker == index
  }

  // Nothing is lent while any stage can use its own budget.
  claim if (old self).is_lined_up() and (old self).has_budgeted_work() {
    every at, worker in @workers { worker.borrowed_ns == (old @workers)[at].borrowed_ns }
  }

  claim from_ns <= result <= until_ns
  claim has_only_spent(@workers, old @workers)
  claim busy_ns(@workers) == busy_ns(old @workers) + result - from_ns
  claim result > from_ns or moves_left(@pipelines) < moves_left(old @pipelines)

  edit worker = @workers[index]
  edit pipeline = @pipelines[worker.pipeline]
  end_ns = from_ns + worker.work(edit pipeline, until_ns - from_ns, is_borrowing)

  has_finished = worker.work_ns is none
  has_previous = worker.position > 0
  has_next = worker.position + 1 < pipeline.stage_count()
  if not is_borrowing and not worker.can_run(pipeline) {
    worker.is_listed = false
    @ready.pop(goes_first)
  }

  prove every at in 0..@workers.size {
    if (old self).is_lined_up() and not @is_in_line(at) {
      has_finished and ((has_previous and at == index - 1) or (has_next and at == index + 1))
    }
  } by {
    cases @workers[at].pipeline == @workers[index].pipeline
  }

  if has_finished {
    worker.latest_finish = @now + end_ns / 1000 * 1us

    // It makes room for the stage before, and work for the one after.
    if has_previous { @wake(index - 1) }
    if has_next { @wake(index + 1) }
  }

  end_ns
}

// Works until the item is done or the time runs out, or its budget does unless it's borrowing.
// Returns the time that it used.
inline fn Worker.work(edit self, edit pipeline: Pipeline, time_ns: Int, is_borrowing: Bool) -> Int {
  proved require time_ns > 0, @position < pipeline.stage_count()
  proved require if is_borrowing { @can_borrow(pipeline) } else { @can_run(pipeline) }
  claim 0 <= result <= time_ns
  claim result > 0 or pipeline.moves_left() < (old pipeline).moves_left()
  claim every other in 0..pipeline.stage_count() {
    if @work_ns is not none or (other - @position).abs() > 1 {
      pipeline.can_work(other) == (old pipeline).can_work(other)
    }
  }

  needed_ns = @work_ns else @cost_ns(pipeline.current_item(@position))
  allowed_ns = if is_borrowing { time_ns } else { min(time_ns, @budget_ns) }
  var used_ns = allowed_ns
  if needed_ns > allowed_ns {
    @work_ns = needed_ns - allowed_ns
  } else {
    used_ns = Int(needed_ns)
    @work_ns = none
    pipeline.pass_on(@position)
  }

  @busy_ns = @busy_ns.checked_add(used_ns) else panic("a stage has been busy for 292 years")
  if is_borrowing { @borrowed_ns += used_ns } else { @budget_ns -= used_ns }
  used_ns
}

fn Worker.cost_ns(self, item: Int) -> i128 {
  cost = @cost(item)
  if cost < 0s { panic("a stage's cost is negative") }
  nanoseconds(cost)
}
