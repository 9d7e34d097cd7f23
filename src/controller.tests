import sim
import tasks
import ./feedback { Level }
import ../shares { percent }

fn reading(input: Size, output: Size = 0, swing: Size = 0) -> Reading {
  Reading {
    input: Level { size: input, capacity: 8, swing },
    output: Level { size: output, capacity: 8 },
  }
}

fn Controller.shares(self) -> List<Int> {
  List.filled_by(@stage_count(), stage => Int(@share(stage)))
}

test "minimums may fill the processor, but not pass it" {
  expect Controller.new([Terms { minimum: whole }, Terms { minimum: 1 }]) fails Overcommitted {
    total: 1_000_001,
  }

  var controller = Controller.new([Terms { minimum: whole }, Terms {}])
  controller.adjust([reading(0), reading(8)])
  expect controller.shares() == [whole, 0]
}

test "a controller may have no stages" {
  var controller = Controller.new([])
  controller.adjust([])
  expect controller.shares() == []
}

test "in overload, what the minimums leave is split by importance" {
  var controller = Controller.new([
    Terms { importance: 3 },
    Terms { importance: 1 },
    Terms { minimum: percent(20) },
  ])
  controller.adjust([reading(8), reading(8), reading(0)])
  expect controller.shares() == [599_999, 199_999, 200_000]  // Shares are rounded down.
}

test "a blocked stage doesn't gain when a squeeze ends" {
  var controller = Controller.new([Terms { importance: 1 }, Terms { importance: 9 }])
  for _ in 0..500 { controller.adjust([reading(8), reading(8)]) }
  expect controller.share(0) == 100_000

  controller.adjust([reading(8, output: 8), reading(0)])
  expect controller.share(0) == 75_000
}

test "an idle stage gives back all but its minimum" {
  var controller = Controller.new([Terms { minimum: 700 }])
  for _ in 0..500 { controller.adjust([reading(8)]) }
  expect controller.need(0) == whole

  for _ in 0..1000 { controller.adjust([reading(0)]) }
  expect controller.share(0) == 700 and controller.need(0) == 700
}

test "a stage keeps a share through one empty interval, but not two, until an item comes" {
  var controller = Controller.new([Terms {}]), has_share = List<Bool>()
  for _ in 0..500 { controller.adjust([reading(8)]) }
  for size in [0, 0, 1, 0] {
    controller.adjust([reading(size)])
    has_share.push(controller.share(0) > percent(40))
  }

  expect has_share == [true, false, true, true]
}

test "a period shortens while a queue swings, and then recovers" {
  var controller = Controller.new([Terms {}], interval_ms: 8), periods = List<Int>()
  for swing in [6, 6, 6, 6, 2, 0, 0, 0, 0] {
    controller.adjust([reading(2, swing: swing)])
    periods.push(controller.period_ms(0))
  }

  expect periods == [4, 2, 1, 1, 1, 2, 4, 8, 8]
}

type SmallMinimum = Int where 0 <= it <= whole / 4
type Fullness = Int where 0 <= it <= 8

test "the rules hold whatever the queues show" (
  stages: [(SmallMinimum, Importance); 4],
  rounds: List<[(Fullness, Fullness); 4]>,
) {
  terms = stages.map(((minimum, importance)) => Terms { minimum, importance })
  var controller = Controller.new(terms)
  for round in rounds {
    before = controller.shares()
    controller.adjust(round.map(((input, output)) => reading(input, output)))
    shares = controller.shares()
    wanted = List.filled_by(4, stage => max(Int(controller.request(stage)), terms[stage].minimum))

    for stage, (_, output) in round {
      expect terms[stage].minimum <= shares[stage] <= wanted[stage]
      if output == 8 { expect shares[stage] <= before[stage] }
    }

    // Rounding may leave a millionth of each share unused.
    if wanted.sum() <= whole {
      expect shares == wanted
    } else {
      expect whole - 4 <= shares.sum() <= whole
    }
  }
}

test "the time that a stage used decides its need, and nothing else" (
  rounds: List<(Fullness, Fullness, Fullness)>,
) {
  var plain = Controller.new([Terms {}]), told = Controller.new([Terms {}])
  for (input, output, swing) in rounds {
    plain.adjust([reading(input, output, swing)])
    told.adjust([reading(input, output, swing)], used: [8ms])
    expect told.shares() == plain.shares() and told.period_ms(0) == plain.period_ms(0)
  }

  for _ in 0..3000 { told.adjust([reading(0)], used: [8ms]) }
  expect told.need(0) == percent(25) and told.share(0) == 0
}

test "the average of the time used starts from that of the shares, and skips a missing time" {
  var controller = Controller.new([Terms { minimum: percent(25) }])
  for _ in 0..1000 { controller.adjust([reading(0)]) }
  controller.adjust([reading(0)], used: [32ms])
  need = controller.need(0)
  expect percent(25) < need < percent(26)

  controller.adjust([reading(0)])
  expect controller.need(0) == need
}

test "a batch stage has just its minimum, however full its input, and its need is what it used" {
  var controller = Controller.new([Terms { minimum: percent(10), is_batch: true }, Terms {}])
  readings = [32, 0].map(size => Reading { input: Level { size, capacity: 32 } })
  for _ in 0..1000 {
    controller.adjust(readings, used: [16ms, none])
    expect controller.shares() == [percent(10), 0]
  }

  expect percent(49) <= controller.need(0) <= percent(51) and controller.need(1) == 0
}

test "a batch stage takes no part of another's trickle" {
  var controller = Controller.new([Terms { is_batch: true }, Terms {}])
  controller.adjust([reading(1), reading(1)])
  expect controller.shares() == [0, whole / 32]
}

// A stage's share, its minimum in force and its latest minimum.
fn Controller.standing(self, stage: Size) -> (Int, Int, Int) {
  (@share(stage), @minimum(stage), @latest_minimum(stage))
}

const idle = Reading { input: Level { size: 0, capacity: 32 } }

test "a new minimum takes effect at the next adjustment" {
  var controller = Controller.new([Terms { minimum: percent(10) }, Terms { minimum: percent(20) }])
  controller.set_minimum(0, percent(40))
  expect controller.standing(0) == (percent(10), percent(10), percent(40))
  expect controller.share(1) == percent(20)

  controller.adjust([idle, idle])
  expect controller.standing(0) == (percent(40), percent(40), percent(40))
  expect controller.terms(0).minimum == percent(40) and controller.share(1) == percent(20)

  controller.set_minimum(0, 0)
  expect controller.shares() == [percent(40), percent(20)]
  controller.adjust([idle, idle])
  expect controller.standing(0) == (0, 0, 0) and controller.share(1) == percent(20)
}

test "a change is refused if the latest minimums would pass the processor" {
  var controller = Controller.new([Terms { minimum: percent(60) }, Terms { minimum: percent(30) }])
  expect controller.set_minimum(1, percent(50)) fails Overcommitted { total: 1_100_000 }
  controller.set_minimum(0, percent(50))
  controller.set_minimum(1, percent(50))
  expect controller.set_minimum(1, 500_001) fails Overcommitted { total: 1_000_001 }
  controller.adjust([idle, idle])
  expect controller.shares() == [percent(50), percent(50)]
}

test "a minimum that would raise a blocked stage's share waits, and others have the time" {
  var controller =
    Controller.new([Terms { minimum: percent(10), is_batch: each(false, true) }, Terms {}])
  controller.set_minimum(0, percent(40))
  for _ in 0..100 {
    controller.adjust([reading(8, output: 8), reading(8)])
    expect controller.standing(0) == (percent(10), percent(10), percent(40))
  }

  expect whole - 2 <= controller.shares().sum()
  expect controller.set_minimum(1, percent(70)) fails Overcommitted { total: 1_100_000 }
  controller.adjust([reading(8, output: 7), reading(8)])
  expect controller.minimum(0) == percent(40) and controller.share(0) >= percent(40)
}

test "a blocked stage gets a new minimum at once if that's no more than its share" {
  var controller = Controller.new([Terms { minimum: percent(10) }])
  controller.adjust([reading(8)])
  minimum = each(0, percent(50), whole)
  controller.set_minimum(0, minimum)
  controller.adjust([reading(8, output: 8)])
  expect controller.minimum(0) == minimum
}

type Tenths = Int where 0 <= it <= 10
type OneOfThree = Int where 0 <= it <= 2

// Some changes, and then an adjustment. Half of the outputs are full.
data Round { changes: List<(OneOfThree, Tenths)>, queues: [(Fullness, Bool); 3] }

test "the rules hold whatever changes are tried" (
  stages: [(Importance, Bool); 3],
  rounds: List<Round>,
) {
  terms = stages.map(((importance, is_batch)) => Terms { importance, is_batch })
  var controller = Controller.new(terms), latest = [0; 3], in_force = [0; 3]
  for round in rounds {
    before = controller.shares()
    for (stage, tenths) in round.changes {
      minimum = percent(10 * tenths)
      total = latest.sum() - latest[stage] + minimum
      unchanged = copy controller
      if total > whole {
        refusal = Overcommitted { total }
        expect controller.set_minimum(stage, minimum) fails refusal
        expect controller == unchanged
      } else {
        controller.set_minimum(stage, minimum)
        expect (controller == unchanged) == (minimum == latest[stage])
        latest[stage] = minimum
      }

      for at in 0..3 {
        expect controller.standing(at) == (before[at], in_force[at], latest[at])
      }
    }

    controller.adjust(round.queues.map(((input, is_full)) => reading(input, 8 * Int(is_full))))
    shares = controller.shares()
    for stage, (_, is_full) in round.queues {
      if not is_full or latest[stage] <= before[stage] { in_force[stage] = latest[stage] }
      expect controller.minimum(stage) == in_force[stage] and shares[stage] >= in_force[stage]
      if is_full { expect shares[stage] <= before[stage] }
    }

    wanted = List.filled_by(3, stage => max(Int(controller.request(stage)), in_force[stage]))
    if wanted.sum() <= whole {
      expect shares == wanted
    } else {
      expect whole - 3 <= shares.sum() <= whole
    }
  }
}

test "an adjustment with too few readings or times panics" {
  sim.allow_panics(1)
  (readings, times) = each((1, 0), (2, 1))
  expect tasks.isolated(() => {
    var controller = Controller.new([Terms {}, Terms {}])
    controller.adjust(List.filled(readings, reading(0)), List.filled(times, some(Used(1ms))))
  }) fails tasks.StopReport { .. }
}
