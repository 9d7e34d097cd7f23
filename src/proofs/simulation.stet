// The terms that the simulation's claims use, and the proof that its reports fit the processor.

part of simulation

// The shares in the reports of all the pipelines together fit the processor.
pub proof fn reported_shares_fit(simulation: Simulation, reports: [Report]) {
  require reports.size == simulation.declared.size
  require every pipeline, report in reports {
    simulation.report(pipeline) returns _ and simulation.report(pipeline) == report
  }

  claim reports.sum(report => total_share(report)) <= whole

  reports_cover_workers(simulation, reports, reports.size)
  first_shares_fit(simulation.controller, stage_count(simulation.declared))
}

spec fn total_share(report: Report) -> Int { report.stages.sum(stage => stage.share) }

spec fn Simulation.shows_shares(self, pipeline: Int, report: Report) -> Bool {
  0 <= pipeline < @declared.size
    and report.stages.size == @declared[pipeline].size
    and every position, stage in report.stages {
      stage.share == @controller.share(@first_workers[pipeline] + position)
    }
}

// The first `count` reports show the shares of the first workers, each once.
proof fn reports_cover_workers(simulation: Simulation, reports: [Report], count: Int) {
  require 0 <= count <= reports.size, reports.size == simulation.declared.size
  require every pipeline, report in reports { simulation.shows_shares(pipeline, report) }

  spec end = stage_count(simulation.declared[..count])
  spec shares = simulation.controller.granted_shares()
  claim end <= shares.size
    and reports[..count].sum(report => total_share(report)) == shares[..end].sum()

  if count > 0 {
    reports_cover_workers(simulation, reports, count - 1)
    first = simulation.first_workers[count - 1]
    prove reports[count - 1].stages.map(stage => Int(stage.share)) == shares[first..end]
  }
}

spec fn stage_count(pipelines: [List<Stage>]) -> Int { pipelines.sum(stages => stages.size) }

spec fn Stage.terms(self, kind: PipelineKind) -> Terms {
  Terms { minimum: @minimum, importance: @importance, is_batch: kind == :batch }
}

// No latest minimum has changed since `before`, and each one in force is either that or as it was.
spec fn follows_minimums(controller: Controller, before: Controller) -> Bool {
  controller.stage_count() == before.stage_count() and every stage in 0..controller.stage_count() {
    controller.latest_minimum(stage) == before.latest_minimum(stage)
      and (controller.minimum(stage) == before.minimum(stage)
        or controller.minimum(stage) == before.latest_minimum(stage))
  }
}

spec fn kind_of(kinds: [PipelineKind], pipeline: Int) -> PipelineKind {
  if 0 <= pipeline < kinds.size { kinds[pipeline] } else { :plain }
}

spec fn Worker.is_new(self) -> Bool {
  @budget_ns == 0 and @busy_ns == 0 and not @is_listed and not @is_borrower
}

spec fn minimums(pipelines: [List<Stage>]) -> Int {
  pipelines.sum(stages => stages.sum(stage => stage.minimum))
}

// Each pipeline has a row of workers that's as long as it is.
spec fn stages_have_workers(pipelines: [List<Stage>], firsts: [Size], workers: [Worker]) -> Bool {
  pipelines.size <= firsts.size and every pipeline, stages in pipelines {
    firsts[pipeline] + stages.size <= workers.size
      and every index in firsts[pipeline]..firsts[pipeline] + stages.size {
        workers[index].pipeline == pipeline
      }
  }
}

// Each worker stands for a stage that exists, and is at that stage's place in the row.
spec fn workers_have_stages(pipelines: [List<Stage>], firsts: [Size], workers: [Worker]) -> Bool {
  firsts.size <= pipelines.size and every index, worker in workers {
    worker.pipeline < firsts.size
      and worker.position < pipelines[worker.pipeline].size
      and index == firsts[worker.pipeline] + worker.position
  }
}

spec fn capacities(stages: [Stage]) -> [Int] { stages.map(stage => Int(stage.capacity)) }

// Since `before`, items have only moved on.
spec fn has_only_worked(pipelines: [Pipeline], before: [Pipeline]) -> Bool {
  pipelines.size == before.size and every at, pipeline in pipelines {
    pipeline.has_same_input(before[at]) and pipeline.finished >= before[at].finished
  }
}

// Each listed worker has one turn, and there are no others.
spec fn is_line_of(turns: [Turn], workers: [Worker]) -> Bool {
  (every turn in turns { turn.worker < workers.size }) and every index, worker in workers {
    turns.count(turn => turn.worker == index) == Int(worker.is_listed)
  }
}

// Each worker that's marked as a borrower has one place in their line, and there are no others.
spec fn are_borrowers_of(borrowers: [Borrower], workers: [Worker]) -> Bool {
  (every borrower in borrowers { borrower.worker < workers.size })
    and every index, worker in workers {
      borrowers.count(borrower => borrower.worker == index) == Int(worker.is_borrower)
    }
}

// Each worker that could run on its own budget, or borrow, is in the line for that.
spec fn Simulation.is_lined_up(self) -> Bool {
  every index in 0..@workers.size { @is_in_line(index) }
}

spec fn Simulation.is_in_line(self, index: Int) -> Bool {
  require 0 <= index < @workers.size

  worker = @workers[index]
  if @has_work(worker) {
    (worker.is_listed or worker.budget_ns == 0) and (worker.is_borrower or worker.kind == :plain)
  } else {
    true
  }
}

spec fn Simulation.has_work(self, worker: Worker) -> Bool {
  worker.pipeline < @pipelines.size
    and worker.position < @pipelines[worker.pipeline].stage_count()
    and @pipelines[worker.pipeline].can_work(worker.position)
}

spec fn Simulation.has_budgeted_work(self) -> Bool {
  any worker in @workers { worker.budget_ns > 0 and @has_work(worker) }
}

spec fn Simulation.has_work_to_lend_to(self) -> Bool {
  any worker in @workers { worker.kind != :plain and @has_work(worker) }
}

spec fn moves_left(pipelines: [Pipeline]) -> Int {
  pipelines.sum(pipeline => pipeline.moves_left())
}

spec fn busy_ns(workers: [Worker]) -> Int { workers.sum(worker => worker.busy_ns) }

// All the time that each worker has used since `before` was borrowed or came out of its own budget.
spec fn has_only_spent(workers: [Worker], before: [Worker]) -> Bool {
  workers.size == before.size and every index, worker in workers {
    worker.busy_ns - worker.borrowed_ns + worker.budget_ns
      == before[index].busy_ns - before[index].borrowed_ns + before[index].budget_ns
  }
}

// A worker whose period starts now has all the time that its share stands for. No other has gained.
spec fn Simulation.is_renewed(self, index: Int, before_ns: Int) -> Bool {
  require 0 <= index < @workers.size

  period = @controller.period_ms(index)
  @workers[index].budget_ns
    == if is_boundary(@now, period) { @controller.share(index) * period } else { before_ns }
}
