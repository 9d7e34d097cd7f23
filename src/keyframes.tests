// How the last of some items counts, for a stage whose average is 10.
fn last_counted(costs: [Int]) -> Counted {
  var keyframes = Keyframes.new(), counted = Counted { own_ns: 0 }
  for cost in costs { counted = keyframes.count(cost, 10) }
  counted
}

// Ordinary items, and then one that costs `extra` more.
fn group(size: Size, extra: Int) -> List<Int> { List.filled(size - 1, 10) + [10 + extra] }

test "the first keyframe counts in full, and the next is spread over the gap" {
  expect last_counted(group(50, 1000)) == Counted { own_ns: 1010 }
  expect last_counted(group(7, 1000) + group(50, 1000)) == Counted { own_ns: 10, spread_ns: 20 }
}

test "one short gap only moves the usual one a quarter of the way" {
  expect last_counted(group(50, 1000) + group(50, 1000) + group(10, 1000)).spread_ns == 25
}

test "a keyframe is spread over 256 items at most" {
  expect last_counted(group(50, 1000) + group(each(256, 257, 5000), 256_000)).spread_ns == 1000
}

test "an item has to cost over four times the average, however cheap the one before it" {
  expect last_counted(group(50, 1000) + [10, 1, 40]) == Counted { own_ns: 40 }
  expect last_counted(group(50, 1000) + [10, 10, 1, 41]) == Counted { own_ns: 1, spread_ns: 10 }
}

test "harder footage counts in full, and its first keyframe does too" {
  harder = group(50, 1000) + group(50, 1000) + [1010]
  expect last_counted(harder) == Counted { own_ns: 1010 }
  expect last_counted(harder + [1010, 9000]) == Counted { own_ns: 9000 }
}

type Length = Int where 2 <= it <= 5

test "footage with no lone items counts exactly as it costs" (
  runs: List<(u16, Length)>,
  average: u8,
) {
  var keyframes = Keyframes.new()
  for (cost, length) in runs {
    for _ in 0..length {
      expect keyframes.count(cost, average) == Counted { own_ns: cost }
    }
  }
}
