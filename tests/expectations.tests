// What several files expect of the blame in a report.

import shares { Report }
import ./tape { blame }

// Input was lost, and at least nine tenths of it are blamed on the stage at `position`.
pub fn expect_mostly_blamed(report: Report, position: Size) {
  expect report.dropped > 0 and blame(report)[position] * 10 >= report.dropped * 9
}

pub fn expect_named(report: Report, position: Size, dropped: Int) {
  expect report.dropped == dropped and blame(report).sum() == dropped
  expect report.bottleneck() == position
  expect_mostly_blamed(report, position)
}
