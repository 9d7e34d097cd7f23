// Picks out the keyframes among one stage's items: lone ones that cost far more than those around
// them. A short average that held one would make a cheap stage look like the costliest, so its
// extra cost is spread over the gap between them.
//
// There are two ways to find one, since neither is enough by itself.
// - By contrast, it stands out from the items that got in around it. That works from the second
//   keyframe on, at any gaps. But drops can fall into step with regular keyframes, so that for a
//   while only they get in, or only every second one does, and then the contrast misleads.
// - By its beat, it comes at a fixed gap among all the items that were offered, which drops can't
//   disturb. But only regular keyframes have a beat, and it takes a while to be sure of one.

// A keyframe is spread over this many items at most, so that a rare one that's costly enough is
// still an overload.
const widest_spread = 256

// An item counts as costing `own_ns`, and adds `spread_ns` to each item of its footage. Keyframes
// that may have been dropped unseen would add `unseen_ns` more, which only a beat can tell.
pub data Counted { own_ns: i128, spread_ns: i128 = 0, unseen_ns: i128 = 0 }

pub type Keyframes { contrast: Contrast = Contrast {}, beat: Beat = Beat {} }

pub fn Keyframes.new() -> Keyframes { Keyframes {} }

// Call this for each item that's accepted, with its place among those that were offered, the
// stage's recent average cost, and the number of items that the pipeline has finished.
pub fn Keyframes.count(
  edit self,
  place: Int,
  cost_ns: i128,
  average_ns: i128,
  finished: Int,
) -> Counted {
  // The beat's answer is the better one, when it has any. But the beat can be lost at any item, and
  // the contrast can only take over if it knows the item before and the gap since the last
  // keyframe. So it has to see every item, even those that the beat answers for.
  by_contrast = @contrast.count(cost_ns, average_ns)
  @beat.count(place, cost_ns, finished) else by_contrast
}

// By contrast, a keyframe costs over this many times as much as the recent average, and as either
// neighbor.
const contrast_ratio = 4

// A distance among the items that were accepted.
type AcceptedGap = Int where 1 <= it <= widest_spread

type Contrast {
  previous_ns: i128 = 0,

  // How far the next item is from the last keyframe, once this footage has had one.
  gap: AcceptedGap? = none,

  // The average of the last few gaps, once it has had two.
  usual_gap: AcceptedGap? = none,
}

fn Contrast.count(edit self, cost_ns: i128, average_ns: i128) -> Counted {
  previous_ns = replace(edit @previous_ns, cost_ns)
  if @gap == 1 and previous_ns <= cost_ns * contrast_ratio {
    // The cost has stayed up, so that was no keyframe, but the start of harder footage.
    @gap = none
    @usual_gap = none
  }

  if cost_ns <= max(previous_ns, average_ns) * contrast_ratio {
    if @gap is some(gap) { @gap = min(gap + 1, widest_spread) }
    return Counted { own_ns: cost_ns }
  }

  // The first counts in full, since nothing says that there will be more.
  gap = replace(edit @gap, 1) else return Counted { own_ns: cost_ns }
  usual_gap: AcceptedGap = (3 * (@usual_gap else gap) + gap + 2) / 4
  @usual_gap = usual_gap
  Counted { own_ns: previous_ns, spread_ns: (cost_ns - previous_ns) / usual_gap }
}

// For a beat, a costly item takes over this many times as long as the ordinary ones around it. The
// keyframes on one beat differ by no more than that.
const beat_ratio = 2

// Uneven costs can keep a short beat by chance, so one only counts once it has held for this many
// items.
const shortest_run = 32

// A distance among all the items that were offered, including those that were dropped.
type OfferedGap = Int where it >= 2

type Beat {
  // The last costly item's place in the input, and the average cost of the last few on its beat.
  costly_place: Int = 0,
  costly_ns: i128 = 0,

  // The gap at which the next ones are due, until an item shows that it's wrong, and the place
  // at which it was found.
  gap: OfferedGap? = none,
  found_at: Int = 0,

  // Whether an ordinary item has got in halfway through that gap.
  has_seen_halfway: Bool = false,

  // The cost of the last item that wasn't on the beat.
  ordinary_ns: i128 = 0,

  // How many items have been accepted, and how many had been with the last ordinary one.
  accepted: Int = 0,
  ordinary_end: Int = 0,
}

// Returns how an item counts, if it's a keyframe on the beat.
fn Beat.count(edit self, place: Int, cost_ns: i128, finished: Int) -> Counted? {
  @accepted += 1
  distance = place - @costly_place
  if cost_ns <= @ordinary_ns * beat_ratio {
    @note_ordinary(distance, cost_ns)
    return none
  }

  @costly_place = place
  is_alike = max(cost_ns, @costly_ns) <= min(cost_ns, @costly_ns) * beat_ratio
  if @gap is some(gap) and distance % gap == 0 and is_alike {
    @costly_ns = (3 * @costly_ns + cost_ns) / 4

    // Keyframes in a row can't be told from hard footage, once no ordinary item is left inside.
    may_be_hard = @accepted > @ordinary_end + 1 and finished >= @ordinary_end
    return if may_be_hard or place - @found_at < shortest_run { none } else { @spread(gap) }
  }

  @costly_ns = cost_ns
  @found_at = place
  @gap = OfferedGap.of(distance)
  @has_seen_halfway = false
  @ordinary_ns = cost_ns
  none
}

fn Beat.note_ordinary(edit self, distance: Int, cost_ns: i128) {
  @ordinary_ns = cost_ns
  @ordinary_end = @accepted
  gap = @gap else return
  if distance % gap * 2 == gap { @has_seen_halfway = true }

  // Either a keyframe was due, or the cost has stayed up since the last one.
  if distance % gap == 0 or cost_ns * beat_ratio >= @costly_ns { @gap = none }
}

fn Beat.spread(self, gap: OfferedGap) -> Counted {
  extra_ns = @costly_ns - @ordinary_ns
  spread_ns = extra_ns / min(gap, widest_spread)
  shortest_gap = if gap % 2 == 0 and not @has_seen_halfway { gap / 2 } else { gap }
  unseen_ns = extra_ns / min(shortest_gap, widest_spread) - spread_ns
  Counted { own_ns: @ordinary_ns, spread_ns, unseen_ns }
}
