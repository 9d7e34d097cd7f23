// Averages the time that a stage really used. A stage that borrows keeps its queues empty on a
// small share, so its shares don't show what it needs.
//
// No request is built on this average, so unlike a Need it doesn't have to wait for the queues.

import ./units { Period, Share, Used, nanoseconds, whole }

// About how many adjustments the average is over. At the default interval, one frame of video is
// under a percentage point of that, and a cold start is forgotten well within 40 seconds.
const memory = 128

// A total in which the older times have faded.
pub type Usage { total_ns: Size }

// As if the stage had always used this share.
pub fn Usage.new(share: Share, interval_ms: Period) -> Usage {
  Usage { total_ns: share * interval_ms * memory }
}

pub fn Usage.share(self, interval_ms: Period) -> Share { @total_ns / (interval_ms * memory) }

// A real dispatcher may be late, or only count an item's time once it's done. So the time may be
// more than an interval, and it's the average that stops at the whole processor.
pub fn Usage.update(edit self, used: Used, interval_ms: Period) {
  total_ns = @total_ns - @total_ns / memory + nanoseconds(used)
  @total_ns = Size(min(total_ns, i128(whole * interval_ms * memory)))
}
