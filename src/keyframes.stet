// Picks out the keyframes among one stage's items: lone ones that cost far more than those around
// them. A short average that held one would make a cheap stage look like the costliest, so its
// extra cost is spread over the usual gap between them. Those at a fixed gap are left to a Beat,
// once it has found them.

// A keyframe costs over this many times as much as the recent average, and as either neighbor.
const jump = 4

// Gaps only count this far, so that a rare item that's costly enough is still an overload.
pub const longest_gap = 256

type Gap = Int where 1 <= it <= longest_gap

// An item counts as costing `own_ns`, and adds `spread_ns` to each item of its footage. Keyframes
// that may have been dropped unseen would add `unseen_ns` more.
pub data Counted { own_ns: i128, spread_ns: i128 = 0, unseen_ns: i128 = 0 }

pub type Keyframes {
  previous_ns: i128 = 0,

  // How far the next item is from the last keyframe, once this footage has had one.
  gap: Gap? = none,

  // The average of the last few gaps, once it has had two.
  usual_gap: Gap? = none,
}

pub fn Keyframes.new() -> Keyframes { Keyframes {} }

// Call this for each item that's accepted, with the stage's recent average cost.
pub fn Keyframes.count(edit self, cost_ns: i128, average_ns: i128) -> Counted {
  previous_ns = replace(edit @previous_ns, cost_ns)
  if @gap == 1 and previous_ns <= cost_ns * jump {
    // The cost has stayed up, so that was no keyframe, but the start of harder footage.
    @gap = none
    @usual_gap = none
  }

  if cost_ns <= max(previous_ns, average_ns) * jump {
    if @gap is some(gap) { @gap = min(gap + 1, longest_gap) }
    return Counted { own_ns: cost_ns }
  }

  // The first counts in full, since nothing says that there will be more.
  gap = replace(edit @gap, 1) else return Counted { own_ns: cost_ns }
  usual_gap: Gap = (3 * (@usual_gap else gap) + gap + 2) / 4
  @usual_gap = usual_gap
  Counted { own_ns: previous_ns, spread_ns: (cost_ns - previous_ns) / usual_gap }
}
