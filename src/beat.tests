// How the last of some items counts. A cost of 0 stands for an item that was dropped.
fn last_counted(costs: [Int], finished: Int = 0) -> Counted? {
  var beat = Beat.new(), counted: Counted? = none
  for at, cost in costs {
    if cost > 0 { counted = beat.count(at + 1, cost, finished) }
  }

  counted
}

fn repeated(costs: [Int], times: Size) -> List<Int> {
  List.filled_by(costs.size * times, at => costs[at % costs.size])
}

// The gap is found at the second keyframe, and has then held for 32 items at the last.
const start: List<Int> = repeated([10, 10, 10, 410], 10)

test "a keyframe on a beat that has held is spread over its gap, however many frames are dropped" {
  expect last_counted(start[..36]) is none
  for costs in [start, start + [0, 10, 0, 410]] {
    expect last_counted(costs) == Counted { own_ns: 10, spread_ns: 100 }
  }
}

test "so are those that get in one after another, until the last ordinary item has left" {
  costs = start + [0, 0, 0, 410] + [0, 0, 0, 0, 0, 0, 0, 410]
  expect last_counted(costs, finished: 38) == Counted { own_ns: 10, spread_ns: 100 }
  expect last_counted(costs, finished: 39) is none
}

test "a costly item off the beat ends it, and so does an ordinary one on it" {
  expect last_counted(start + [10, 10, 410]) is none
  expect last_counted(start + [10, 10, 10, 10] + [10, 10, 10, 410]) is none
}

test "a keyframe's cost is averaged with the others, unless it's over twice theirs" {
  expect last_counted(start + [10, 10, 10, 810])?.spread_ns == 125
  expect last_counted(start + [10, 10, 10, 821]) is none
}

test "a run of costly items has no beat, even if it keeps coming back" {
  costs = repeated(List.filled(48, 10) + [410, 410], 8)
  for end in 0..=costs.size { expect last_counted(costs[..end]) is none }
}

test "the item halfway may be a keyframe too, until one gets in" {
  unseen = repeated([10, 0, 10, 410], 10)
  expect last_counted(unseen) == Counted { own_ns: 10, spread_ns: 100, unseen_ns: 100 }
  expect last_counted(unseen + [10, 10, 10, 410] + [10, 0, 10, 410])?.unseen_ns == 0
}

test "a keyframe that follows an ordinary item is on the beat even if that one has left" {
  expect last_counted(start, finished: 39) == Counted { own_ns: 10, spread_ns: 100 }
}
