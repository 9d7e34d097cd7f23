// Checks that a million waiting items don't slow a batch pipeline, and that they're all finished.

import shares { Simulation }
import ../tests/tape { offer_at_once, stages }

const rounds = 200_000

// Times a job that gets items as fast as it finishes them, so that its backlog stays the same.
fn time_with_backlog(backlog: Int) -> Duration {
  var simulation = Simulation.new([stages([10ms, 20ms, 10ms])], kinds: [:batch])
  offer_at_once(edit simulation, 0, 32 + backlog)

  start = Clock.monotonic()
  for item in 0..rounds {
    simulation.offer(0, item)
    simulation.run_for(40ms)
    if simulation.report(0).waiting != backlog { panic("the backlog has changed") }
  }

  elapsed = Clock.monotonic() - start
  simulation.run_for((32 + backlog) * 40ms)
  if simulation.report(0).finished != 32 + backlog + rounds { panic("some items weren't finished") }
  elapsed
}

fn main() -> u8 {
  few = time_with_backlog(10)
  million = time_with_backlog(1_000_000)
  Console.print("{rounds} items took {few} with 10 waiting, and {million} with a million")

  // The margin is for a busy machine. Moving or copying the backlog each time would take minutes.
  u8(million > few * 3 + 2s)
}
