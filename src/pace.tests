// Each clump is a number of items that come at once, and the time until the next.
fn pace_of(clumps: [(Int, Duration)]) -> Pace {
  var pace = Pace.new(), now = 1h
  for (items, gap) in clumps {
    for _ in 0..items { _ = pace.count(now, 32) }
    now += gap
  }

  pace
}

fn video(frames: Size) -> List<(Int, Duration)> { List.filled(frames, (1, 40ms)) }

fn Pace.is_one_in(self, gap_ns: Int) -> Bool { @outruns(gap_ns + 1) and not @outruns(gap_ns) }

type Clump = Int where 1 <= it <= 20
type Micros = Int where 1000 <= it <= 2_000_000

test "regular input is measured exactly, in clumps or not" (clump: Clump, gap_us: Micros) {
  expect pace_of(List.filled(300, (clump, clump * gap_us * 1us))).is_one_in(gap_us * 1000)
}

test "video's pace is known after 16 frames" {
  expect not pace_of(video(16)).outruns(1_000_000_000)
  expect pace_of(video(17)).is_one_in(40_000_000)
}

test "a burst doesn't raise the pace, whenever it comes" {
  before = each(0..20)
  for after in 0..70 {
    expect not pace_of(video(before) + [(100, 40ms)] + video(after)).outruns(40_000_000)
  }
}

test "nor does one that's spread over a quarter of a second, once the pace is established" {
  start = video(each(56..64)) + List.filled(250, (1, 1ms))
  for after in 0..70 { expect pace_of(start + video(after)).is_one_in(40_000_000) }
}

test "a new pace takes over" {
  expect pace_of(video(100) + List.filled(70, (1, 10ms))).is_one_in(10_000_000)
  expect pace_of(video(100) + List.filled(40, (1, 100ms))).is_one_in(100_000_000)
}

test "the pace is forgotten in a pause, but not in a short gap" {
  expect not pace_of(video(100) + [(1, 2s), (100, 0s)]).outruns(1_000_000_000)
  expect pace_of(video(100) + [(1, 2s)] + video(17)).is_one_in(40_000_000)
  expect pace_of(video(100) + [(1, 1s)] + video(each(1..20))).is_one_in(40_000_000)
}

// Each second's 25 frames come 6 ms apart.
fn spread_clumps(count: Size) -> List<(Int, Duration)> {
  List.filled_by(25 * count, at => (1, if at % 25 == 24 { 856ms } else { 6ms }))
}

test "clumps that take a while are measured exactly, once two have ended" {
  expect not pace_of(spread_clumps(2)).outruns(1_000_000_000)
  expect pace_of(spread_clumps(each(2, 50)) + video(1)).is_one_in(40_000_000)
}

test "they stop counting after a long pause, or once the input is slower or steady" {
  expect not pace_of(spread_clumps(5) + [(0, 1h), (100, 0s)]).outruns(80_000_000)
  expect not pace_of(spread_clumps(5) + List.filled(9, (1, 100ms))).outruns(80_000_000)

  steady = List.filled(300, (1, 100ms))
  expect not pace_of(spread_clumps(5) + steady + [(1000, 0s)]).outruns(80_000_000)
}
