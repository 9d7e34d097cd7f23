fn stage(busy: Duration, blamed: Int) -> StageReport {
  StageReport {
    name: "cleanup",
    share: 312_400,
    period_ms: 8,
    need: 50_000,
    queued: 3,
    capacity: 16,
    busy,
    blamed,
  }
}

fn report(stages: [StageReport]) -> Report {
  Report { entered: 20, finished: 9, inside: 6, dropped: 5, stages }
}

test "lost input decides the bottleneck, and then time" {
  expect report([stage(9s, 1), stage(1s, 4), stage(2s, 0)]).bottleneck() == 1
  expect report([stage(1s, 0), stage(2s, 0), stage(2s, 0)]).bottleneck() == 1
  expect report([stage(0s, 0), stage(0s, 5)]).bottleneck() == 1
  expect report([stage(0s, 0), stage(0s, 0)]).bottleneck() is none
}

test "a report prints as a table" {
  expect "{report([stage(1500ms, 0), stage(250ms, 5)])}" == """
    stage    share  need  period  queue   busy  blamed
    cleanup  31.2%  5.0%     8ms   3/16  1.50s       0
    cleanup  31.2%  5.0%     8ms   3/16  0.25s       5  <- bottleneck
    20 entered: 9 finished, 6 inside, 5 dropped
    """
}

test "a borrowing pipeline's table shows what was borrowed" {
  stages = [stage(1500ms, 0), StageReport { ..stage(250ms, 5), borrowed: 120ms }]
  expect "{Report { ..report(stages), kind: :borrowing }}" == """
    stage    share  need  period  queue   busy  borrowed  blamed
    cleanup  31.2%  5.0%     8ms   3/16  1.50s     0.00s       0
    cleanup  31.2%  5.0%     8ms   3/16  0.25s     0.12s       5  <- bottleneck
    20 entered: 9 finished, 6 inside, 5 dropped
    """
}

test "a batch pipeline's last line says how many items are waiting, even if none is" {
  expect "{Report { ..report([stage(1500ms, 0)]), entered: 15, dropped: 0, kind: :batch }}" == """
    stage    share  need  period  queue   busy  borrowed  blamed
    cleanup  31.2%  5.0%     8ms   3/16  1.50s     0.00s       0  <- bottleneck
    15 entered: 9 finished, 6 inside, 0 dropped; 0 waiting
    """
}
