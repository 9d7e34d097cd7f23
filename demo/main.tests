import system { FakeLog, FakeStdout }

test "the demo loses frames only to damaged footage, and blames cleanup" {
  var stdout = FakeStdout.new()
  code = with Console = edit stdout, Log = FakeLog.new() { main() }
  expect code == 0

  output = stdout.out.utf8_lossy()
  lines = output.lines()
  expect lines.has(
    "120s  grainy          13%       55%        8%       25%              0            253"
  )
  expect lines.has("cleanup   10.0%  10.0%    32ms   8/32  90.08s     505  <- bottleneck")
  expect lines.has("6000 entered: 5472 finished, 23 inside, 505 dropped")
}
