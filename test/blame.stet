// Checks that overloaded pipelines of every shape blame their costliest stage. By hand, it takes
// the number to draw of each shape, for each start and load.

import shares { PipelineKind }
import ../tests/overload { Start, draw_overload }
import ../tests/trial { Shape }

const loads = [110, 125, 200, 400, 5000]

fn main() -> u8 { check(:plain) }

pub fn check(kind: PipelineKind) -> u8 {
  count =
    Env.args().first().map(argument => argument.to_int() else panic("it isn't a number")) else 6
  var has_failed = false
  for shape in Shape.all {
    for start in Start.all {
      var failures = 0, most = 0
      for seed in 0..count * loads.size {
        var drawn = draw_overload(shape, start, seed, loads[seed % loads.size])
        drawn.trial.kind = kind
        outcome = drawn.outcome()
        most = max(most, outcome.elsewhere)
        if outcome.judged == 0 or outcome.elsewhere > drawn.allowance() {
          if failures == 0 { Console.print("seed {seed}: {drawn}\n{outcome.report}") }
          failures += 1
        }
      }

      Console.print(
        "{kind.name} {shape.name}, {start.name}: {failures} of {count * loads.size} failed, with at most {most} drops blamed elsewhere"
      )
      has_failed = has_failed or failures > 0
    }
  }

  u8(has_failed)
}
