// The average, after the same times have been used over and over.
fn settled(times: [Used], start: Share = 0, interval_ms: Period = 32) -> Share {
  var usage = Usage.new(start, interval_ms)
  for at in 0..3000 { usage.update(times[at % times.size], interval_ms) }
  usage.share(interval_ms)
}

test "a steady use is found exactly, from any start and at every interval" (start: Share) {
  for power in 0..=10 {
    expect settled([(1 << power) * 250us], start, 1 << power) == whole / 4
    expect settled([0s], start, 1 << power) == 0
  }
}

test "a time that's longer than the interval counts in full" {
  expect (settled([0s, 0s, 80ms, 0s, 0s]) - whole / 2).abs() < whole / 100
}

test "the average stops at the whole processor" {
  expect settled([each(32ms, 33ms, Duration.from_ms(1 << 62))]) == whole
}
