import system { FakeLog, FakeStdout }

test "the demo loses frames only to damaged footage, and blames cleanup" {
  var stdout = FakeStdout.new()
  code = with Console = edit stdout, Log = FakeLog.new() { main() }
  expect code == 0

  output = stdout.out.utf8_lossy()
  lines = output.lines()
  expect lines.has(
    "120s  grainy          13%       55%        8%       25%              0            258"
  )
  expect lines.has("cleanup   10.0%  10.0%    32ms   8/32  90.04s     506  <- bottleneck")
  expect lines.has("6000 entered: 5470 finished, 24 inside, 506 dropped")
}
