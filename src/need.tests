import ./units { Capacity }

// Gives a stage a share for some adjustments. Its input moves by one item in each `gap` of them.
fn Need.run(edit self, share: Share, adjustments: Int, capacity: Capacity, gap: Int) {
  for at in 0..adjustments {
    @update(share, Level { size: 2, capacity, swing: Size(Int(at % gap == 0)) })
  }
}

// The percentage of a step in its share that a stage's need has followed after some adjustments.
fn followed(capacity: Capacity, gap: Int, adjustments: Int) -> Int {
  var need = Need.new()
  need.run(0, 100 * gap, capacity, gap)
  need.run(whole, adjustments, capacity, gap)
  need.share() * 100 / whole
}

test followed {
  8, 1, 32      => 63
  32, 1, 32     => 63
  1000, 1, 32   => 3
  1000, 1, 1000 => 63
  8, 10, 32     => 9
  8, 10, 320    => 64
}

test "a stage with a long queue soon gives up its need when the input stops" {
  var need = Need.new()
  need.run(whole, 5000, 1000, 1)
  for _ in 0..600 { need.update(0, Level { size: 0, capacity: 1000 }) }
  expect need.share() == 0
}

test "a long pause doesn't slow the next start" {
  var need = Need.new()
  for _ in 0..10_000 { need.update(0, Level { size: 0, capacity: 8 }) }
  need.run(whole, 100, 8, 1)
  expect need.share() > whole * 3 / 4
}

test "the longest wait at the longest queue doesn't overflow" (share: Share) {
  var need = Need { wait: longest_wait, memory: longest_wait << 32 }
  need.update(share, Level { size: 1, capacity: (1 << 32) - 1 })
  need.update(share, Level { size: 1, capacity: (1 << 32) - 1, swing: 1 })
  expect need.share() <= share
}
