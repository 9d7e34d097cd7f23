// Follows the keyframes that come at a fixed gap in one stage's input. Drops can fall into step
// with those, so that for a while only they get in, or only every second one does. So the gap is
// counted in all the items that were offered, though only the accepted ones' costs are known.

import ./keyframes { Counted, longest_gap }

// A costly item takes over this many times as long as the ordinary ones around it. Keyframes on one
// beat differ by no more than that.
const jump = 2

// Uneven costs can keep a short beat by chance, so one only counts once it has held for this many
// items.
const shortest_run = 32

type Gap = Int where it >= 2

pub type Beat {
  // The last costly item's place in the input, and the average cost of the last few on its beat.
  costly_place: Int = 0,
  costly_ns: i128 = 0,

  // The gap at which the next ones are due, until an item shows that it's wrong, and the place
  // at which it was found.
  gap: Gap? = none,
  found_at: Int = 0,

  // Whether an ordinary item has got in halfway through that gap.
  has_seen_halfway: Bool = false,

  // The cost of the last item that wasn't on the beat.
  ordinary_ns: i128 = 0,

  // How many items have been accepted, and how many had been with the last ordinary one.
  accepted: Int = 0,
  ordinary_end: Int = 0,
}

pub fn Beat.new() -> Beat { Beat {} }

// Call this for each item that's accepted, with its place among those that were offered, and the
// number that the pipeline has finished. Returns how it counts, if it's a keyframe on the beat.
pub fn Beat.count(edit self, place: Int, cost_ns: i128, finished: Int) -> Counted? {
  @accepted += 1
  distance = place - @costly_place
  if cost_ns <= @ordinary_ns * jump {
    @note_ordinary(distance, cost_ns)
    return none
  }

  @costly_place = place
  is_alike = max(cost_ns, @costly_ns) <= min(cost_ns, @costly_ns) * jump
  if @gap is some(gap) and distance % gap == 0 and is_alike {
    @costly_ns = (3 * @costly_ns + cost_ns) / 4

    // Keyframes in a row can't be told from hard footage, once no ordinary item is left inside.
    may_be_hard = @accepted > @ordinary_end + 1 and finished >= @ordinary_end
    return if may_be_hard or place - @found_at < shortest_run { none } else { @spread(gap) }
  }

  @costly_ns = cost_ns
  @found_at = place
  @gap = Gap.of(distance)
  @has_seen_halfway = false
  @ordinary_ns = cost_ns
  none
}

fn Beat.note_ordinary(edit self, distance: Int, cost_ns: i128) {
  @ordinary_ns = cost_ns
  @ordinary_end = @accepted
  gap = @gap else return
  if distance % gap * 2 == gap { @has_seen_halfway = true }

  // Either a keyframe was due, or the cost has stayed up since the last one.
  if distance % gap == 0 or cost_ns * jump >= @costly_ns { @gap = none }
}

fn Beat.spread(self, gap: Gap) -> Counted {
  extra_ns = @costly_ns - @ordinary_ns
  spread_ns = extra_ns / min(gap, longest_gap)
  shortest_gap = if gap % 2 == 0 and not @has_seen_halfway { gap / 2 } else { gap }
  unseen_ns = extra_ns / min(shortest_gap, longest_gap) - spread_ns
  Counted { own_ns: @ordinary_ns, spread_ns, unseen_ns }
}
