// Times the controller and the simulation, from a few stages to far more than anyone has.

import random
import shares {
  Controller, Level, PipelineKind, Reading, Simulation, Stage, Terms, fixed_cost, whole,
}

fn random_level(edit rng: random.Rng) -> Level {
  Level { size: rng.below(33), capacity: 32, swing: rng.below(12) }
}

fn time_adjustments(stages: Size) {
  var rng = random.new(1)
  var controller = Controller.new(List.filled_by(stages, at => Terms { importance: 1 + at % 10 }))

  // Each round reads a different stretch of these, so that the branches can't be learned.
  readings = List.filled_by(stages + 65_536, _ => Reading {
    input: random_level(edit rng),
    output: random_level(edit rng),
  })

  rounds = 30_000_000 / stages
  start = Clock.monotonic()
  for round in 0..rounds {
    first = round * 997 % 65_536
    controller.adjust(readings[first..first + stages])
  }

  each_ns = (Clock.monotonic() - start).micros() * 1000 / rounds
  Console.print("adjust {stages} stages: {each_ns} ns (the first has {controller.share(0)})")
}

// The stages of each pipeline together need 80% of its part of the processor, at 25 frames a
// second.
fn time_simulation(pipelines: Size, length: Size, time: Duration, kind: PipelineKind) {
  stage = Stage { name: "stage", capacity: 32, cost: fixed_cost(_, 32ms / (pipelines * length)) }
  var simulation = Simulation.new(
    List.filled(pipelines, List.filled(length, stage)),
    kinds: List.filled(pipelines, kind),
  )

  start = Clock.monotonic()
  for frame in 0..time / 40ms {
    for pipeline in 0..pipelines { simulation.offer(pipeline, frame) }
    simulation.run_for(40ms)
  }

  elapsed = Clock.monotonic() - start
  report = simulation.report(pipelines - 1)
  Console.print(
    "simulate {pipelines} x {length} {kind.name} stages for {time}: {elapsed} (the last finished {report.finished} and dropped {report.dropped})"
  )
}

// Each stage's minimum is changed before every frame, so the borrowers are nearly always reordered.
fn time_changes(pipelines: Size, length: Size, time: Duration) {
  stage = Stage { name: "stage", capacity: 32, cost: fixed_cost(_, 32ms / (pipelines * length)) }
  var simulation = Simulation.new(
    List.filled(pipelines, List.filled(length, stage)),
    kinds: List.filled_by(pipelines, at => PipelineKind.all[at % PipelineKind.all.size]),
  )

  start = Clock.monotonic()
  for frame in 0..time / 40ms {
    for pipeline in 0..pipelines {
      minimum = (frame + pipeline) % 2 * (whole / (pipelines * length))
      for position in 0..length { simulation.set_minimum(pipeline, position, minimum) }
      simulation.offer(pipeline, frame)
    }

    simulation.run_for(40ms)
  }

  elapsed = Clock.monotonic() - start
  finished = simulation.report(pipelines - 1).finished
  Console.print(
    "change the minimums of {pipelines} x {length} stages for {time}: {elapsed} (the last finished {finished})"
  )
}

fn main() {
  for stages in [3, 100, 10_000, 1_000_000] { time_adjustments(stages) }
  for kind in PipelineKind.all {
    time_simulation(1, 3, 24h, kind)
    time_simulation(1, 30, 1h, kind)
    time_simulation(1, 1000, 10m, kind)
    time_simulation(2000, 5, 2m, kind)
  }

  time_changes(2000, 5, 2m)
  time_changes(200_000, 5, 400ms)
}
