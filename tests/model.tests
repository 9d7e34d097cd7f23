// Compares the simulation with the models of its dispatching and its blame, which are in model/.
// They share only the controller with it.

import random
import shares {
  Controller, Overcommitted, Period, PipelineKind, Report, Share, Simulation, Stage, Terms, percent,
  whole,
}
import ./model/blame { ModelBlame }
import ./model/dispatcher { Dispatcher, Micros, ModelStage, Plan, cost }
import ./tape

// A pipeline is the dispatcher's stages from `first` up to `end`.
type ModelPipeline { first: Size, end: Size, blame: ModelBlame, offered: Int = 0, dropped: Int = 0 }

type Model { dispatcher: Dispatcher, pipelines: List<ModelPipeline> }

fn Model.run_one_ms(edit self) {
  if @dispatcher.is_adjustment_due() {
    for edit pipeline in @pipelines { pipeline.blame.save_unused_minimums(@dispatcher) }
  }

  @dispatcher.run_one_ms()
}

fn Model.offer_to_both(edit self, edit simulation: Simulation, at: Size) {
  edit pipeline = @pipelines[at]
  item = pipeline.offered
  pipeline.offered += 1
  pipeline.blame.note_offered(@dispatcher.now_ms, @dispatcher.controller.interval_ms)
  var expected = tape.blame(simulation.report(at))
  is_accepted = @dispatcher.offer(pipeline.first, item)
  expect simulation.offer(at, item) == is_accepted

  blamed = tape.blame(simulation.report(at))
  if not is_accepted {
    suspects = pipeline.blame.suspects(@dispatcher)
    pipeline.blame.note_dropped()
    pipeline.dropped += 1
    culprit = suspects.first_where(suspect => blamed[suspect] > expected[suspect]) else suspects[0]
    expected[culprit] += 1
  }

  expect blamed == expected
}

type OneOfSix = Int where 0 <= it <= 5
data Change { stage: OneOfSix, minimum: Share }

fn change_both(edit dispatcher: Dispatcher, edit simulation: Simulation, change: Change) {
  Change { stage, minimum } = change
  pipeline = dispatcher.stages[stage].pipeline
  position = dispatcher.stages[..stage].count(each => each.pipeline == pipeline)
  total = dispatcher.stages.sum(each => each.latest_minimum)
    - dispatcher.stages[stage].latest_minimum
    + minimum
  if total > whole {
    refusal = Overcommitted { total }
    expect simulation.set_minimum(pipeline, position, minimum) fails refusal
  } else {
    simulation.set_minimum(pipeline, position, minimum)
    dispatcher.controller.set_minimum(stage, minimum)
    dispatcher.stages[stage].latest_minimum = minimum
  }
}

fn expect_same(report: Report, dispatcher: Dispatcher, pipeline: ModelPipeline) {
  stages = dispatcher.stages[pipeline.first..pipeline.end]
  controller = dispatcher.controller
  expect report.kind == stages[0].kind and report.waiting == stages[0].waiting.size
  expect report.entered == pipeline.offered - report.waiting and report.dropped == pipeline.dropped
  expect report.finished == stages[stages.size - 1].finished
  expect report.latest_finish == stages[stages.size - 1].latest_finish
  expect report.inside == stages.sum(stage => stage.queue.size)
  expect report.stages.sum(stage => stage.blamed) == report.dropped
  expect report.stages.size == stages.size
  if report.kind == :batch {
    expect report.bottleneck() == dispatcher.job_bottleneck(pipeline.first, pipeline.end)
  }

  for position, stage in report.stages {
    at = pipeline.first + position
    modeled = stages[position]
    expect stage.name == "stage {at}"
    expect stage.queued == modeled.queue.size
    expect stage.busy.micros() == modeled.busy_ns / 1000
    expect stage.borrowed.micros() == modeled.borrowed_ns / 1000
    expect stage.share == controller.share(at) and stage.need == controller.need(at)
    blocked_at_ns = modeled.blocked_at_ns else (dispatcher.now_ms * 1_000_000)
    expect stage.blocked_for.micros() == dispatcher.now_ms * 1000 - blocked_at_ns / 1000
    expect stage.period_ms == controller.period_ms(at)
    expect stage.minimum == controller.minimum(at) and stage.share >= stage.minimum
    expect stage.latest_minimum == modeled.latest_minimum
  }
}

// Some items arrive at each pipeline, and then time passes. The simulation is stopped on the way,
// at a time that needn't be a whole millisecond.
type Few = Int where 0 <= it <= 8
data Step { arrivals: [Few; 3], run_ms: Few, pause_us: Micros }
type Steps = List<Step> where 1 <= it.size <= 10

// How many of the six stages are in the first pipeline.
type Split = Int where 1 <= it <= 5

// Each pipeline has as many stages as `sizes` says. One of the changes is tried before each step.
fn compare(
  plans: [Plan; 6],
  steps: Steps,
  sizes: [Int],
  kinds: [PipelineKind],
  is_even: Bool,
  interval_ms: Period,
  changes: [Change] = [],
) {
  pipelines = List.filled_by(sizes.size, at => {
    first = sizes[..at].sum()
    end = first + sizes[at]
    ModelPipeline { first, end, blame: ModelBlame.new(first, end) }
  })

  owners = List.filled_by(6, at => pipelines.count(pipeline => pipeline.end <= at))

  // Costs and times grow with a long interval, so that there are as many adjustments.
  scale = max(interval_ms / 8, 1)
  stages = List.filled_by(6, at => Stage {
    name: "stage {at}",
    capacity: plans[at].capacity,
    cost: cost(_, plans[at].cost_us * scale, is_even),
    minimum: plans[at].minimum,
    importance: plans[at].importance,
  })

  lines = pipelines.map(pipeline => copy stages[pipeline.first..pipeline.end])
  var simulation = Simulation.new(lines, interval_ms, kinds)
  terms = List.filled_by(6, at => Terms {
    minimum: plans[at].minimum,
    importance: plans[at].importance,
    is_batch: kinds[owners[at]] == :batch,
  })

  dispatcher = Dispatcher {
    controller: Controller.new(terms, interval_ms),
    stages: List.filled_by(6, at => ModelStage {
      plan: plans[at],
      cost_us: plans[at].cost_us * scale,
      pipeline: owners[at],
      kind: kinds[owners[at]],
      is_last: at + 1 == pipelines[owners[at]].end,
      latest_minimum: plans[at].minimum,
    }),
    is_even,
  }

  var model = Model { dispatcher, pipelines }
  for round in 0..60 {
    step = steps[round % steps.size]
    if changes.get(round) is some(change) {
      change_both(edit model.dispatcher, edit simulation, change)
    }

    for at, arrivals in step.arrivals[..sizes.size] {
      for _ in 0..arrivals { model.offer_to_both(edit simulation, at) }
    }

    run_ms = step.run_ms * scale
    pause = min(step.pause_us * 1us, run_ms * 1ms)
    simulation.run_for(pause)
    simulation.run_for(run_ms * 1ms - pause)
    for _ in 0..run_ms { model.run_one_ms() }
    for at, pipeline in model.pipelines {
      expect_same(simulation.report(at), model.dispatcher, pipeline)
    }
  }
}

test "the simulation agrees with the model, at every interval" (
  plans: [Plan; 6],
  steps: Steps,
  split: Split,
) {
  set_time_limit(120s)
  for power in 0..=10 {
    for is_even in [true, false] {
      compare(plans, steps, [split, 6 - split], [:plain, :plain], is_even, 1 << power)
    }
  }
}

type Power = Int where 0 <= it <= 10

test "they agree for pipelines of every kind" (
  plans: [Plan; 6],
  steps: Steps,
  split: Split,
  is_even: Bool,
  power: Power,
) {
  set_time_limit(120s)
  for first in PipelineKind.all {
    for second in PipelineKind.all {
      compare(plans, steps, [split, 6 - split], [first, second], is_even, 1 << power)
    }
  }
}

// Most minimums are 0, so that batch jobs often gain their first one or lose their last.
test "they agree while minimums are changed" (
  plans: [Plan; 6],
  steps: Steps,
  is_even: Bool,
  power: Power,
  seed: u32,
) {
  set_time_limit(120s)
  var rng = random.new(seed)
  var starts = plans
  for edit plan in starts { plan.minimum *= rng.below(2) }
  changes = List.filled_by(60, _ => Change {
    stage: rng.below(6),
    minimum: if rng.chance(0.4) { rng.below(percent(80)) } else { 0 },
  })

  for kind in PipelineKind.all {
    for kinds in [[kind, :batch, :batch], [:batch, kind, :plain], [:borrowing, kind, :plain]] {
      compare(starts, steps, [2, 1, 3], kinds, is_even, 1 << power, changes)
    }
  }
}
