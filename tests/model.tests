// Compares the simulation with a plain dispatcher, which steps a millisecond at a time and searches
// all the stages at each event. The two share only the controller.

import shares { Controller, Importance, Level, Reading, Simulation, Stage, Terms }

type SmallCapacity = Int where 1 <= it <= 12
type SmallMinimum = Int where 0 <= it <= 160_000
type Micros = Int where 0 <= it <= 3000

data Plan {
  capacity: SmallCapacity,
  cost_us: Micros,
  minimum: SmallMinimum,
  importance: Importance,
}

fn cost(item: Int, base_us: Int) -> Duration { base_us * (item % 4) * 1us }

data PlainStage {
  plan: Plan,
  is_last: Bool,
  queue: List<Int> = [],

  // Each size that the queue has had since the last adjustment.
  sizes: List<Int> = [0],
  budget_ns: Int = 0,
  progress_ns: Int = 0,
  busy_ns: Int = 0,
  finished: Int = 0,
  has_waited: Bool = false,
}

type Plain { controller: Controller, stages: List<PlainStage>, now_ms: Int = 0 }

fn PlainStage.level(self) -> Level {
  sorted = @sizes.sorted()
  Level { size: @queue.size, capacity: @plan.capacity, swing: sorted[sorted.size - 1] - sorted[0] }
}

fn PlainStage.accept(edit self, item: Int) -> Bool {
  if @queue.size == @plan.capacity { return false }
  @queue.push(item)
  @sizes.push(@queue.size)
  true
}

fn Plain.has_work(self, at: Size) -> Bool {
  @stages[at].queue.size > 0
    and (@stages[at].is_last or @stages[at + 1].queue.size < @stages[at + 1].plan.capacity)
}

fn Plain.run_one_ms(edit self) {
  if @now_ms % @controller.interval_ms == 0 {
    readings = List.filled_by(@stages.size, at => Reading {
      input: @stages[at].level(),
      output: if @stages[at].is_last { none } else { some(@stages[at + 1].level()) },
    })

    @controller.adjust(readings)
    for edit stage in @stages { stage.sizes = [stage.queue.size] }
  }

  for at in 0..@stages.size {
    if @now_ms % @controller.period_ms(at) == 0 {
      // A stage that had work all through its period has had all of its time.
      expect @stages[at].has_waited or @stages[at].budget_ns == 0
      @stages[at].budget_ns = @controller.share(at) * @controller.period_ms(at)
      @stages[at].has_waited = false
    }
  }

  var left_ns = 1_000_000
  while left_ns > 0 {
    var runnable = List<Size>()
    for at in 0..@stages.size {
      if not @has_work(at) {
        @stages[at].has_waited = true
      } else if @stages[at].budget_ns > 0 {
        runnable.push(at)
      }
    }

    chosen = runnable.min_by(at => @controller.period_ms(at)) else break
    left_ns -= @work(chosen, left_ns)
  }

  @now_ms += 1
}

fn Plain.work(edit self, at: Size, time_ns: Int) -> Int {
  edit stage = @stages[at]
  item = stage.queue[0]
  cost_ns = cost(item, stage.plan.cost_us).micros() * 1000
  used_ns = min(cost_ns - stage.progress_ns, min(stage.budget_ns, time_ns))
  stage.progress_ns += used_ns
  stage.busy_ns += used_ns
  stage.budget_ns -= used_ns
  if stage.progress_ns == cost_ns {
    stage.progress_ns = 0
    stage.finished += 1
    stage.queue.remove(0)
    stage.sizes.push(stage.queue.size)
    if not stage.is_last { expect @stages[at + 1].accept(item) }
  }

  used_ns
}

// Some items arrive at each pipeline, and then time passes. The simulation is stopped on the way,
// at a time that needn't be a whole millisecond.
type Few = Int where 0 <= it <= 8
data Step { arrivals: [Few; 2], run_ms: Few, pause_us: Micros }
type Steps = List<Step> where 1 <= it.size <= 10

test "the simulation agrees with a plain dispatcher" (plans: [Plan; 6], steps: Steps) {
  // The first four stages are one pipeline, and the last two another.
  spans = [(0, 4), (4, 6)]
  stages = plans.map(plan => Stage {
    name: "stage",
    capacity: plan.capacity,
    cost: cost(_, plan.cost_us),
    minimum: plan.minimum,
    importance: plan.importance,
  })

  var simulation = Simulation.new([stages[..4], stages[4..]], interval_ms: 8)
  terms = plans.map(plan => Terms { minimum: plan.minimum, importance: plan.importance })
  var plain = Plain {
    controller: Controller.new(terms, interval_ms: 8),
    stages: List.filled_by(6, at => PlainStage { plan: plans[at], is_last: at == 3 or at == 5 }),
  }

  var entered = [0, 0], dropped = [0, 0]
  for round in 0..60 {
    step = steps[round % steps.size]
    for pipeline, (first, _) in spans {
      for _ in 0..step.arrivals[pipeline] {
        is_accepted = plain.stages[first].accept(entered[pipeline])
        expect simulation.offer(pipeline, entered[pipeline]) == is_accepted
        entered[pipeline] += 1
        dropped[pipeline] += Int(not is_accepted)
      }
    }

    pause = min(step.pause_us * 1us, step.run_ms * 1ms)
    simulation.run_for(pause)
    simulation.run_for(step.run_ms * 1ms - pause)
    for _ in 0..step.run_ms { plain.run_one_ms() }

    for pipeline, (first, end) in spans {
      report = simulation.report(pipeline)
      expect report.entered == entered[pipeline] and report.dropped == dropped[pipeline]
      expect report.finished == plain.stages[end - 1].finished
      expect report.inside == plain.stages[first..end].sum(stage => stage.queue.size)
      expect report.stages.sum(stage => stage.blamed) == report.dropped
      for position, stage in report.stages {
        at = first + position
        expect stage.queued == plain.stages[at].queue.size
        expect stage.busy.micros() == plain.stages[at].busy_ns / 1000
        expect stage.share == plain.controller.share(at)
        expect stage.period_ms == plain.controller.period_ms(at)
      }
    }
  }
}
