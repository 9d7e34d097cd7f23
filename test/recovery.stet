// Checks that drawn pipelines of every shape stop losing input after an overload. By hand, it takes
// the number to draw of each shape, and then their steady load in percent.

import shares { PipelineKind }
import ../tests/arguments { number_argument }
import ../tests/trial { Shape, Trial, draw }

fn main() -> u8 { check(:plain, default_count: 150) }

pub fn check(kind: PipelineKind, default_count: Int) -> u8 {
  count = number_argument(0, default_count)
  load = number_argument(1, default: 90)
  var has_failed = false
  for shape in Shape.all {
    var failures = 0, slowest = 0
    for seed in 0..count {
      trial = Trial { ..draw(shape, seed, load), kind }
      last = trial.lost_frames().last() else continue
      slowest = max(slowest, last + 1 - trial.steady_from)
      if last >= trial.settled_from {
        if failures == 0 { Console.print("seed {seed} lost frame {last}: {trial}") }
        failures += 1
      }
    }

    Console.print(
      "{kind.name} {shape.name}: {failures} of {count} didn't recover, and the slowest took {slowest} frames"
    )
    has_failed = has_failed or failures > 0
  }

  u8(has_failed)
}
