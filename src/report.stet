// What a simulation shows of one pipeline.

import unicode
import ./pipeline { PipelineKind }
import ./units { Capacity, Period, Share, whole }

pub data StageReport {
  name: Text,

  // What it has now, and its average share of late. If it may borrow, that's of the time it used.
  share: Share,
  period_ms: Period,
  need: Share,

  // The queue before it.
  queued: Size,
  capacity: Capacity,

  // Since the start: the processor time that it used, and the dropped items that it's to blame for.
  busy: Duration,
  blamed: Int,

  // The part of `busy` that wasn't from its own budget.
  borrowed: Duration = 0s,

  // The minimum that's in force, and the latest that was accepted. Neither is printed.
  minimum: Share = 0,
  latest_minimum: Share = 0,

  // How long its output queue has been full without a break, or 0 if it has room. It isn't printed.
  blocked_for: Duration = 0s,
}

// The counts are since the start, and `entered` includes the items that were dropped.
pub data Report {
  entered: Int,
  finished: Int,
  inside: Int,
  dropped: Int,
  stages: List<StageReport>,
  kind: PipelineKind = :plain,

  // The items that a batch pipeline has no room for yet. They haven't entered.
  waiting: Int = 0,

  // When the latest item was finished, on the simulation's clock, if any was.
  latest_finish: Duration? = none,
}

// The position of the stage that's to blame for the most lost input, or if that leaves a tie, as
// when nothing was lost, of the one that used the most time. It's none until there's either.
//
// In a batch job, a stage that has been blocked for longer than it was ever busy is only waiting,
// so then it's the first one after it that has room for its output.
pub fn Report.bottleneck(self) -> Size? {
  // A job never names a stage that's stuck waiting for another.
  claim if @kind == :batch and result is some(at) {
    @has_room_after(at) or @stages[at].blocked_for <= @stages[at].busy
  }

  if @stages.all(stage => stage.blamed == 0 and stage.busy == 0s) { return none }
  var named = try @stages.find_max_by(stage => (stage.blamed, stage.busy.micros()))
  if @kind == :batch and @stages[named].blocked_for > @stages[named].busy {
    while not @has_room_after(named) { named += 1 }
  }

  named
}

fn Report.has_room_after(self, position: Size) -> Bool {
  next = @stages.get(position + 1) else return true
  next.queued < next.capacity
}

const headings: List<Text> = [
  "stage", "share", "need", "period", "queue", "busy", "borrowed", "blamed",
]

const borrowed_column = headings.find("borrowed") else never

Report is Shown {
  fn text(self) -> Text {
    var rows: List<List<Text>> = [headings]
    bottleneck = @bottleneck()
    for position, stage in @stages {
      rows.push([
        stage.name,
        percent_text(stage.share),
        percent_text(stage.need),
        "{stage.period_ms}ms",
        "{stage.queued}/{stage.capacity}",
        seconds_text(stage.busy),
        seconds_text(stage.borrowed),
        "{stage.blamed}",
        if bottleneck == position { "<- bottleneck" } else { "" },
      ])
    }

    var alignments: List<unicode.Align> = [:left] + List.filled(headings.size - 1, :right)
    if @kind == :plain {
      for edit row in rows { row.remove(borrowed_column) }
      alignments.remove(borrowed_column)
    }

    columns = unicode.format_table(rows, alignments)
    counts = "{@entered} entered: {@finished} finished, {@inside} inside, {@dropped} dropped"
    columns + counts + if @kind == :batch { "; {@waiting} waiting" } else { "" }
  }
}

fn percent_text(share: Share) -> Text { "{(F64(share) * 100.0 / F64(whole)).to_fixed(1)}%" }
fn seconds_text(time: Duration) -> Text { "{time.float_seconds().to_fixed(2)}s" }
