// Finds out whether a stage keeps leaving some of its minimum unused, for lack of room. Its request
// can't show that, since it's built on the shares that were granted. This is for the third rule in
// blame.stet.

import ./feedback { Reading }
import ./units { Period, Share }

// A stage has to leave over one part in this many. README.md's promise is for a tenth, so uneven
// use has a margin.
const spare_parts = 20

// A stage may use all of its minimum between two waits, so it saves up to this many intervals'
// worth.
const saved_intervals = 2

pub type Slack {
  // How much of its own budgets it had used by the last adjustment.
  used_ns: Int = 0,

  // What it has left unused, and not made up for since.
  saved_ns: Int = 0,
}

pub fn Slack.new() -> Slack { Slack {} }

// Call this at each adjustment, with the minimum that has been in force since the last one.
pub fn Slack.update(
  edit self,
  reading: Reading,
  used_ns: Int,
  minimum: Share,
  interval_ms: Period,
) {
  // Only a minimum that went unused gives a stage time to spare, so a starved one never gains any.
  claim if minimum == 0 { not @has_time_to_spare() }
  claim if used_ns - old @used_ns >= minimum * interval_ms and not (old self).has_time_to_spare() {
    not @has_time_to_spare()
  }

  // Most stages have no minimum, and this is on every adjustment's path.
  if minimum == 0 {
    self = Slack { used_ns }
    return
  }

  granted_ns = minimum * interval_ms
  unused_ns = granted_ns - (used_ns - replace(edit @used_ns, used_ns))
  gain_ns = if feedback.was_tight(reading) { unused_ns } else { min(unused_ns, 0) }
  @saved_ns =
    (@saved_ns + gain_ns - granted_ns / spare_parts).clamp(0, granted_ns * saved_intervals)
}

pub fn Slack.has_time_to_spare(self) -> Bool { @saved_ns > 0 }
