// How the last of some items counts by contrast, for a stage whose average is 10.
fn by_contrast(costs: [Int]) -> Counted {
  var contrast = Contrast {}, counted = Counted { own_ns: 0 }
  for cost in costs { counted = contrast.count(cost, 10) }
  counted
}

// Ordinary items, and then one that costs `extra` more.
fn group(size: Size, extra: Int) -> List<Int> { List.filled(size - 1, 10) + [10 + extra] }

test "the first keyframe counts in full, and the next is spread over the gap" {
  expect by_contrast(group(50, 1000)) == Counted { own_ns: 1010 }
  expect by_contrast(group(7, 1000) + group(50, 1000)) == Counted { own_ns: 10, spread_ns: 20 }
}

test "one short gap only moves the usual one a quarter of the way" {
  expect by_contrast(group(50, 1000) + group(50, 1000) + group(10, 1000)).spread_ns == 25
}

test "a keyframe is spread over 256 items at most" {
  expect by_contrast(group(50, 1000) + group(each(256, 257, 5000), 256_000)).spread_ns == 1000
}

test "an item has to cost over four times the average, however cheap the one before it" {
  expect by_contrast(group(50, 1000) + [10, 1, 40]) == Counted { own_ns: 40 }
  expect by_contrast(group(50, 1000) + [10, 10, 1, 41]) == Counted { own_ns: 1, spread_ns: 10 }
}

test "harder footage counts in full, and its first keyframe does too" {
  harder = group(50, 1000) + group(50, 1000) + [1010]
  expect by_contrast(harder) == Counted { own_ns: 1010 }
  expect by_contrast(harder + [1010, 9000]) == Counted { own_ns: 9000 }
}

type Length = Int where 2 <= it <= 5

test "footage with no lone items counts exactly as it costs" (
  runs: List<(u16, Length)>,
  average: u8,
) {
  var contrast = Contrast {}
  for (cost, length) in runs {
    for _ in 0..length {
      expect contrast.count(cost, average) == Counted { own_ns: cost }
    }
  }
}

// How the last of some items counts by the beat. A cost of 0 stands for an item that was dropped.
fn by_beat(costs: [Int], finished: Int = 0) -> Counted? {
  var beat = Beat {}, counted: Counted? = none
  for at, cost in costs {
    if cost > 0 { counted = beat.count(at + 1, cost, finished) }
  }

  counted
}

fn repeated(costs: [Int], times: Size) -> List<Int> {
  List.filled_by(costs.size * times, at => costs[at % costs.size])
}

// The gap is found at the second keyframe, and has then held for 32 items at the last.
const start: List<Int> = repeated([10, 10, 10, 410], 10)

test "a keyframe on a beat that has held is spread over its gap, however many frames are dropped" {
  expect by_beat(start[..36]) is none
  for costs in [start, start + [0, 10, 0, 410]] {
    expect by_beat(costs) == Counted { own_ns: 10, spread_ns: 100 }
  }
}

test "so are those that get in one after another, until the last ordinary item has left" {
  costs = start + [0, 0, 0, 410] + [0, 0, 0, 0, 0, 0, 0, 410]
  expect by_beat(costs, finished: 38) == Counted { own_ns: 10, spread_ns: 100 }
  expect by_beat(costs, finished: 39) is none
}

test "a costly item off the beat ends it, and so does an ordinary one on it" {
  expect by_beat(start + [10, 10, 410]) is none
  expect by_beat(start + [10, 10, 10, 10] + [10, 10, 10, 410]) is none
}

test "a keyframe's cost is averaged with the others, unless it's over twice theirs" {
  expect by_beat(start + [10, 10, 10, 810])?.spread_ns == 125
  expect by_beat(start + [10, 10, 10, 821]) is none
}

test "a run of costly items has no beat, even if it keeps coming back" {
  costs = repeated(List.filled(48, 10) + [410, 410], 8)
  for end in 0..=costs.size { expect by_beat(costs[..end]) is none }
}

test "the item halfway may be a keyframe too, until one gets in" {
  unseen = repeated([10, 0, 10, 410], 10)
  expect by_beat(unseen) == Counted { own_ns: 10, spread_ns: 100, unseen_ns: 100 }
  expect by_beat(unseen + [10, 10, 10, 410] + [10, 0, 10, 410])?.unseen_ns == 0
}

test "a keyframe that follows an ordinary item is on the beat even if that one has left" {
  expect by_beat(start, finished: 39) == Counted { own_ns: 10, spread_ns: 100 }
}

// How the last of some items counts, with both ways at work.
fn by_both(costs: [Int]) -> Counted {
  var keyframes = Keyframes.new(), counted = Counted { own_ns: 0 }
  for at, cost in costs {
    if cost > 0 {
      counted = keyframes.count(at + 1, cost, average_ns: 10, finished: 0)
    }
  }

  counted
}

test "the beat answers for a keyframe that the contrast would take for hard footage" {
  expect by_contrast(start + [410]) == Counted { own_ns: 410 }
  expect by_both(start + [0, 0, 0, 410]) == Counted { own_ns: 10, spread_ns: 100 }
}

test "when the beat is lost, the contrast knows the gaps that it wasn't asked about" {
  costs = repeated(start, 3) + group(8, 400)[1..]
  expect by_beat(costs) is none and by_both(costs) == Counted { own_ns: 10, spread_ns: 80 }
}
