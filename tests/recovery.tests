// Once an overload has ended, the loss of input has to end too.

import shares { Capacity, Importance }
import ./trial { Part, Trial, draw, droppers }

// Video in which the stage at `hard` costs 60 ms for frames 250 to 499.
fn video(stages: [(Duration, Importance)], capacity: Capacity, hard: Size) -> Trial {
  var parts = stages.map(((cost, importance)) => Part { capacity, importance, cost })
  parts[hard].hard_cost = 60ms
  Trial { parts }
}

test "video recovers when its last stage is costly and unimportant" {
  expect video([(5ms, 10), (8ms, 8), (19ms, 1)], 8, hard: 1).late_losses() == 0
}

test "that video loses nothing in the rest of the hour" {
  trial = video([(5ms, 10), (8ms, 8), (19ms, 1)], 8, hard: 1)
  expect Trial { ..trial, end: 90_000 }.late_losses() == 0
}

test "video recovers when its costly last stage was also the hard one" {
  expect video([(9ms, 10), (6ms, 10), (21ms, 3)], 8, hard: 2).late_losses() == 0
}

test "video recovers when cheap stages come before a costly one" {
  stages: List<(Duration, Importance)> = [
    (1600us, 5),
    (2400us, 5),
    (1600us, 5),
    (28ms, 5),
    (2400us, 5),
  ]
  expect video(stages, 8, hard: 1).late_losses() == 0
}

test "video recovers with five stages and 16 places" {
  stages: List<(Duration, Importance)> = [
    (9200us, 10),
    (4ms, 5),
    (1200us, 2),
    (18_400us, 1),
    (3200us, 3),
  ]
  expect video(stages, 16, hard: 1).late_losses() == 0
}

// Five stages that each need 18% of the processor. The third is hard at the start.
fn even_stages(queues: [(Capacity, Importance); 5], frame_time: Duration) -> List<Part> {
  cost = frame_time * 18 / 100
  var parts = queues.map(((capacity, importance)) => Part { capacity, importance, cost })
  parts[2].hard_cost = frame_time * 3 / 2
  parts
}

test "long queues don't keep an unimportant stage before them losing input" {
  parts = even_stages([(8, 1), (400, 10), (400, 10), (400, 10), (400, 10)], 40ms)
  expect Trial { parts, settled_from: 10_000, end: 16_000 }.late_losses() == 0
}

test "nor do short ones, when frames are many intervals apart" {
  parts = even_stages([(8, 1), (32, 10), (32, 10), (32, 10), (8, 10)], 400ms)
  expect Trial { parts, frame_time: 400ms, end: 2500 }.late_losses() == 0
}

test "a costly last stage doesn't keep a fast pipeline's first stage losing input" {
  stages: List<(Duration, Importance)> = [
    (400us, 1),
    (1100us, 1),
    (900us, 10),
    (500us, 10),
    (11_500us, 10),
  ]
  expect Trial { ..video(stages, 8, hard: 4), frame_time: 16ms }.late_losses() == 0
}

// A pipeline that gets two frames in each interval, so that 8 places are only just enough. The
// stage at `hard` costs 24 ms for frames 250 to 499.
fn fast(stages: [(Duration, Importance, Capacity)], hard: Size) -> Trial {
  var parts = stages.map(((cost, importance, capacity)) => Part { capacity, importance, cost })
  parts[hard].hard_cost = 24ms
  Trial { parts, frame_time: 16ms }
}

test "a cheap stage's spurts don't keep a costly one before it losing input" {
  stages: List<(Duration, Importance, Capacity)> = [
    (11_600us, 10, 8),
    (240us, 1, 19),
    (1380us, 10, 8),
    (610us, 8, 9),
    (570us, 10, 8),
  ]
  expect fast(stages, hard: 2).late_losses() == 0
}

test "nor do they cause endless loss when the costly stages come after it" {
  stages: List<(Duration, Importance, Capacity)> = [
    (1630us, 1, 8),
    (60us, 1, 24),
    (1370us, 10, 12),
    (6910us, 10, 8),
    (4430us, 10, 8),
  ]
  expect fast(stages, hard: 2).late_losses() == 0
}

test "two costly stages don't keep starving an unimportant one when their queues rise together" {
  stages: List<(Duration, Importance, Capacity)> = [
    (1930us, 1, 8),
    (50us, 1, 32),
    (370us, 10, 16),
    (7310us, 10, 8),
    (4740us, 10, 8),
  ]
  expect fast(stages, hard: 4).late_losses() == 0
}

test "a stage that has emptied a long queue soon gives back what it needed for the hard stretch" {
  parts: List<Part> = [
    Part { capacity: 460, importance: 1, cost: 860us },
    Part { capacity: 512, importance: 5, cost: 1us, hard_cost: 1500us },
    Part { capacity: 128, importance: 10, cost: 38us },
  ]
  expect Trial { parts, frame_time: 1ms, settled_from: 4000, end: 15_000 }.late_losses() == 0
}

test "video recovers after one frame has held it up for five minutes" {
  var trial = video([(9ms, 10), (6ms, 10), (21ms, 1)], each(8, 32), hard: 1)
  trial.parts[1].hard_cost = 5m

  // That frame takes as long as 7,500 others.
  expect Trial { ..trial, steady_from: 251, settled_from: 8750, end: 10_000 }.late_losses() == 0
}

type Load = Int where 0 <= it <= 90

// test/recovery.stet draws many more, and of other shapes, but always the same ones.
test "any video that fits recovers within 40 seconds" (seed: u32, load: Load) {
  expect Trial { ..draw(:video, seed, load), kind: each(droppers) }.late_losses() == 0
}
