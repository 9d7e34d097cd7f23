// Four minutes at a video archive. A tape plays at 25 frames a second, through capture, cleanup and
// indexing, while a less important job makes previews of old footage. Nobody tells the scheduler
// what any of it costs.

import shares { Simulation, Stage, fixed_cost, percent }

const frames_per_second = 25

// Each kind of footage lasts a minute.
table Footage | cleanup: Duration | indexing: Duration {
  studio      | 4ms               | 3ms
  grainy      | 22ms              | 3ms
  damaged     | 44ms              | 3ms
  subtitled   | 4ms               | 14ms
}

fn footage(frame: Int) -> Footage { Footage.all[frame / (60 * frames_per_second)] }
fn cleanup_cost(frame: Int) -> Duration { footage(frame).cleanup }
fn indexing_cost(frame: Int) -> Duration { footage(frame).indexing }

const tape = 0
const previews = 1

fn archive() -> Simulation {
  Simulation.new([
    [
      Stage {
        name: "capture",
        capacity: 32,
        cost: fixed_cost(_, 5ms),
        minimum: percent(10),
        importance: 10,
      },
      Stage { name: "cleanup", capacity: 32, cost: cleanup_cost, importance: 8 },
      Stage { name: "indexing", capacity: 32, cost: indexing_cost, importance: 6 },
    ],
    [
      Stage {
        name: "previews",
        capacity: 32,
        cost: fixed_cost(_, 12ms),
        minimum: percent(5),
        importance: 1,
      },
    ],
  ])
}

fn print_progress(simulation: Simulation, playing: Footage) {
  var line = "{simulation.now.seconds()}s".pad_start(4) + "  " + playing.name.pad_end(9)
  reports = [simulation.report(tape), simulation.report(previews)]
  for report in reports {
    for stage in report.stages { line.add("{(stage.need + 5000) / 10_000}%".pad_start(10)) }
  }

  for report in reports { line.add("{report.dropped}".pad_start(15)) }
  Console.print(line)
}

fn main() {
  var simulation = archive()
  Console.print(
    "time  footage     capture   cleanup  indexing  previews    frames lost  previews lost"
  )
  for frame in 0..Footage.all.size * 60 * frames_per_second {
    simulation.offer(tape, frame)
    simulation.offer(previews, frame)
    simulation.run_for(1s / frames_per_second)
    if simulation.now.ms() % 20_000 == 0 { print_progress(simulation, footage(frame)) }
  }

  Console.print("\n{simulation.report(tape)}\n\n{simulation.report(previews)}")
}
