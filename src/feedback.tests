fn level(size: Size, swing: Size = 0) -> Level { Level { size, capacity: 32, swing } }

// What a stage asks for if it has had 20% for a long time.
fn asked(input: Size, output: Size) -> Share {
  request(Reading { input: level(input), output: level(output) }, 200_000, 200_000, 0)
}

test asked {
  8, 8   => 200_000  // At the target, nothing changes.
  0, 8   => 100_000
  16, 8  => 246_729
  32, 8  => 1_000_000
  32, 16 => 1_000_000  // The output queue only matters once it's over half full.
  32, 24 => 575_000
  32, 32 => 150_000
  0, 32  => 100_000
}

test "a fuller input never asks for less, and a fuller output never for more" {
  for a in 0..32 {
    for b in 0..=32 {
      expect asked(a + 1, b) >= asked(a, b)
      expect asked(b, a + 1) <= asked(b, a)
    }
  }
}

test "a full input with nothing in the way asks for everything" (capacity: Capacity, need: Share) {
  expect request(Reading { input: Level { size: capacity, capacity } }, need, need, 0) == whole
}

test "a costly stage leaves some of the processor until its input is full" {
  for size in 0..32 {
    expect request(Reading { input: level(size) }, 900_000, 900_000, 0) < whole
  }
}

fn asked_after_swing(size: Size, capacity: Capacity, swing: Size) -> Share {
  request(Reading { input: Level { size, capacity, swing } }, 200_000, 200_000, 0)
}

test "a surge counts as half of the queue at most" {
  expect asked_after_swing(32, 32, swing: 32) == asked_after_swing(16, 32, swing: 0)
  expect asked_after_swing(32, 32, swing: 24) == asked_after_swing(24, 32, swing: 0)
  expect asked_after_swing(0, 32, swing: 32) == asked_after_swing(0, 32, swing: 0)
  expect asked_after_swing(32, 32, swing: 16) == whole
  expect asked_after_swing(1, 1, swing: 1) == whole
}

test "an idle stage asks for a trickle once it has work" {
  expect request(Reading { input: level(0) }, 0, 0, 500) == 0
  expect request(Reading { input: level(1) }, 0, 0, 500) == 500
  expect request(Reading { input: level(1), output: level(32) }, 0, 0, 500) == 0
}

// What that stage asks for if it has kept running out of room.
fn asked_in_crowd(input: Size, output: Size) -> Share {
  request(Reading { input: level(input), output: level(output) }, 200_000, 200_000, 0, full)
}

test asked_in_crowd {
  32, 16 => 200_000
  32, 24 => 175_000
  32, 32 => 150_000
  0, 16  => 100_000
  32, 5  => 200_000
  32, 4  => 1_000_000  // The next stage has caught up.
}

test "crowding builds while the output keeps filling, and then wears off" {
  var crowding: Fill = 0
  for _ in 0..40 {
    crowding = next_crowding(Reading { input: level(8), output: level(30, swing: 2) }, crowding)
  }

  expect crowding == full
  for _ in 0..1000 {
    crowding = next_crowding(Reading { input: level(32), output: level(30, swing: 1) }, crowding)
  }

  expect crowding == 0
}

fn period_after(input_swing: Size, output_swing: Size, period: Period) -> Period {
  next_period(Reading { input: level(8, input_swing), output: level(8, output_swing) }, period, 32)
}

test period_after {
  10, 0, 8 => 4
  0, 10, 8 => 4
  32, 0, 1 => 1
  9, 9, 8  => 8
  4, 0, 8  => 8
  0, 4, 8  => 8
  3, 3, 8  => 16
  0, 0, 32 => 32
}
