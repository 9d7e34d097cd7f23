// Plays drawn pipelines of all kinds side by side, in two ways that have to give the same reports.

import random
import shares { Period, PipelineKind, Report, Share, Simulation, Stage, percent, whole }

data Setup { pipelines: List<List<Stage>>, kinds: List<PipelineKind>, interval_ms: Period }

// One item in four costs nothing.
fn cost(item: Int, base: Duration) -> Duration { base * (item % 4) }

fn draw_stages(edit rng: random.Rng, interval_ms: Period) -> List<Stage> {
  List.filled_by(rng.between(1, 3), _ => Stage {
    name: "stage",
    capacity: 1 << rng.below(7),
    cost: cost(_, rng.below(interval_ms << rng.below(12)) * 1us),
    minimum: if rng.chance(0.3) { rng.below(percent(11)) } else { 0 },
    importance: rng.between(1, 10),
  })
}

fn draw(edit rng: random.Rng) -> Setup {
  interval_ms: Period = 1 << rng.below(11)
  pipelines = List.filled_by(rng.between(1, 3), _ => draw_stages(edit rng, interval_ms))
  kinds = pipelines.map(_ => PipelineKind.all[rng.below(PipelineKind.all.size)])
  Setup { pipelines, kinds, interval_ms }
}

fn Setup.start(self) -> Simulation { Simulation.new(@pipelines, @interval_ms, @kinds) }

fn draw_items(edit rng: random.Rng) -> List<Int> {
  List.filled_by(rng.below(1 << rng.below(5)), _ => rng.below(4))
}

data Change { pipeline: Size, position: Size, minimum: Share }

// No setup has over nine stages, so it's never refused.
fn Setup.draw_change(self, edit rng: random.Rng) -> Change {
  pipeline = rng.below(@pipelines.size)
  minimum = if rng.chance(0.5) { rng.below(percent(11)) } else { 0 }
  Change { pipeline, position: rng.below(@pipelines[pipeline].size), minimum }
}

fn is_job_without_minimums(report: Report) -> Bool {
  report.kind == :batch and report.stages.all(stage => stage.latest_minimum == 0)
}

test "a batch pipeline without minimums changes no plain or borrowing one's report" (seed: u32) {
  has_changes = each(false, true)
  var rng = random.new(seed)
  setup = draw(edit rng)
  place = rng.between(0, setup.kinds.size)
  job = draw_stages(edit rng, setup.interval_ms).map(stage => Stage { ..stage, minimum: 0 })
  var joined = copy setup
  joined.pipelines.insert(place, job)
  joined.kinds.insert(place, :batch)

  var alone = setup.start(), beside = joined.start()
  for _ in 0..200 {
    if has_changes {
      // Giving another such job a minimum is the rule's one exception. See minimums.tests.
      Change { pipeline, position, minimum } = setup.draw_change(edit rng)
      if not is_job_without_minimums(alone.report(pipeline)) {
        alone.set_minimum(pipeline, position, minimum)
        beside.set_minimum(pipeline + Int(pipeline >= place), position, minimum)
      }
    }

    for item in draw_items(edit rng) { expect beside.offer(place, item) }
    for at, kind in setup.kinds {
      moved = at + Int(at >= place)
      for item in draw_items(edit rng) { expect beside.offer(moved, item) == alone.offer(at, item) }
      if kind != :batch { expect beside.report(moved) == alone.report(at) }
    }

    time = rng.below(3000 * setup.interval_ms) * 1us
    alone.run_for(time)
    beside.run_for(time)
  }
}

test "reports don't depend on how time is divided among calls" (seed: u32) {
  has_changes = each(false, true)
  var rng = random.new(seed)
  setup = draw(edit rng)
  var at_once = setup.start(), in_parts = setup.start()
  for _ in 0..200 {
    if has_changes {
      Change { pipeline, position, minimum } = setup.draw_change(edit rng)
      at_once.set_minimum(pipeline, position, minimum)
      in_parts.set_minimum(pipeline, position, minimum)
    }

    for at in 0..setup.kinds.size {
      for item in draw_items(edit rng) {
        expect in_parts.offer(at, item) == at_once.offer(at, item)
      }

      expect in_parts.report(at) == at_once.report(at)
    }

    at_once.run_for(rng.below(3000 * setup.interval_ms) * 1us)
    while in_parts.now < at_once.now {
      in_parts.run_for(rng.between(0, (at_once.now - in_parts.now).micros()) * 1us)
    }
  }
}

test "changes that are refused, repeated or taken back in time leave no trace" (seed: u32) {
  var rng = random.new(seed)
  setup = draw(edit rng)
  var untouched = setup.start(), pestered = setup.start()
  for _ in 0..200 {
    Change { pipeline, position, minimum } = setup.draw_change(edit rng)
    if rng.chance(0.2) {
      untouched.set_minimum(pipeline, position, minimum)
      pestered.set_minimum(pipeline, position, minimum)
    }

    latest = pestered.report(pipeline).stages[position].latest_minimum
    pestered.set_minimum(pipeline, position, [minimum, latest, whole][rng.below(3)]) catch _ {}
    if pestered.report(pipeline).stages[position].latest_minimum != latest {
      pestered.set_minimum(pipeline, position, latest)
    }

    for at in 0..setup.kinds.size {
      for item in draw_items(edit rng) {
        expect pestered.offer(at, item) == untouched.offer(at, item)
      }

      expect pestered.report(at) == untouched.report(at)
    }

    time = rng.below(3000 * setup.interval_ms) * 1us
    untouched.run_for(time)
    pestered.run_for(time)
  }
}
