// Plays a lone pipeline whose steady work is too much for the processor, to see what's blamed.

import random
import shares { Report }
import ./trial { Shape, Trial, draw, stretch_size }

pub data Overload { trial: Trial, start: Start, costliest: Size }

// The steady footage comes first, or after some with other costs, which may have another pace too.
pub type Start = cold | after_easy | after_hard

// Draws a pipeline whose steady work is `load` percent of the processor. One stage costs at least a
// quarter more than any other, and often only just that.
pub fn draw_overload(shape: Shape, start: Start, seed: Int, load: Int) -> Overload {
  var drawn = draw(shape, seed, load), rng = random.new(~seed)
  costliest = rng.below(drawn.parts.size)
  var weights = drawn.parts.map(part => 4 * part.cost.micros())
  weights[costliest] = max(weights[costliest], largest_other(weights, costliest) * 5 / 4)

  work = (drawn.frame_time.micros() * load).ceil_div(100) * 1us
  for at, weight in weights { drawn.parts[at].cost = work * weight / weights.sum() }
  left_over = work - drawn.parts.sum(part => part.cost.micros()) * 1us
  drawn.parts[costliest].cost += left_over

  if start == :cold {
    drawn = drawn.without_hard_frames()
  } else if start == :after_easy {
    for edit part in drawn.parts { part.hard_cost = drawn.frame_time * rng.below(19) / 100 }
  }

  Overload { trial: drawn, start, costliest }
}

fn largest_other(weights: [Int], at: Size) -> Int {
  (weights[..at] + weights[at + 1..]).max() else 0
}

// `judged` counts the drops while the work was steady, and `elsewhere` those of them that weren't
// blamed on the costliest stage.
pub data Outcome { judged: Int, elsewhere: Int, report: Report }

pub fn Overload.outcome(self) -> Outcome {
  // Even easy footage follows some that's too much. Footage is judged a stretch at a time, so the
  // rest of the last hard frame's stretch may count as hard too.
  hard_end = match @start {
    :cold => 0
    :after_easy => @trial.hard_from
    :after_hard => @trial.steady_from + stretch_size(@trial.interval_ms, @trial.frame_time) - 1
  }

  var simulation = @trial.start()
  for frame in 0..hard_end { @trial.step(edit simulation, frame) }

  // The work isn't steady until the hard frames that were accepted are finished.
  var before = simulation.report(0), next = hard_end
  accepted = before.entered - before.dropped
  while next < @trial.steady_from or before.finished < accepted {
    @trial.step(edit simulation, next)
    before = simulation.report(0)
    next += 1
  }

  for frame in next..next + @trial.end - @trial.steady_from { @trial.step(edit simulation, frame) }

  report = simulation.report(0)
  judged = report.dropped - before.dropped
  blamed = report.stages[@costliest].blamed - before.stages[@costliest].blamed
  Outcome { judged, elsewhere: judged - blamed, report }
}
