// Checks that overloaded pipelines of every shape blame their costliest stage. By hand, it takes
// the number to draw of each shape, for each start and load.

import shares { PipelineKind }
import ../tests/arguments { number_argument }
import ../tests/overload { Start, draw_overload }
import ../tests/trial { Shape, few_drops }

const loads = [110, 125, 200, 400, 5000]

fn main() -> u8 { check(:plain) }

pub fn check(kind: PipelineKind) -> u8 {
  count = number_argument(0, default: 6)
  var has_failed = false
  for shape in Shape.all {
    for start in Start.all {
      var failures = 0, most = 0
      for seed in 0..count * loads.size {
        var drawn = draw_overload(shape, start, seed, loads[seed % loads.size])
        drawn.trial.kind = kind
        outcome = drawn.outcome()
        most = max(most, outcome.elsewhere)
        few = few_drops(drawn.trial.interval_ms, drawn.trial.frame_time)
        if outcome.judged == 0 or outcome.elsewhere > few {
          if failures == 0 { Console.print("seed {seed}: {drawn}\n{outcome.report}") }
          failures += 1
        }
      }

      Console.print(
        "{kind.name} {shape.name}, {start.name}: {failures} of {count * loads.size} failed, with at most {most} drops blamed elsewhere"
      )
      has_failed = has_failed or failures > 0
    }
  }

  u8(has_failed)
}
