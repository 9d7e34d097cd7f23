// Turns the fill levels of one stage's queues into the share and the period that it asks for.

import ./units { Capacity, Period, Share, whole }

// A queue, as it's seen at an adjustment.
pub data Level {
  // The items in it, including one that its reader has started and not finished.
  size: Size,
  capacity: Capacity,

  // Its highest size less its lowest, since the last adjustment.
  swing: Size = 0,
} where size <= capacity and swing <= capacity

// The queues before and after a stage. The last stage of a pipeline has no output queue.
pub data Reading { input: Level, output: Level? = none }

// A fill level, in fixed point.
const full = 1 << 16
pub type Fill = Int where 0 <= it <= full

// The input level that a stage steers toward. It's low, to leave room for footage that gets harder.
const target = full / 4

fn Level.fill(self) -> Fill { @size * full / @capacity }

// The fill, but with a surge counted as no more than half of the queue. A surge is many items that
// came within one interval. It doesn't show that its reader is slow, and a cheap one would waste
// nearly all that a full queue calls for. Any that are left at the next adjustment count.
fn Level.backlog(self) -> Fill {
  surge = max(@swing - (@capacity + 1) / 2, 0)
  max(@size - surge, 0) * full / @capacity
}

pub fn Reading.output_is_full(self) -> Bool {
  claim result == @is_blocked()

  @output is some(output) and output.size == output.capacity
}

pub spec fn Reading.is_blocked(self) -> Bool {
  @output is some(output) and output.size == output.capacity
}

// It has had no item at all since the last adjustment.
pub spec fn Reading.is_idle(self) -> Bool { @input.size == 0 and @input.swing == 0 }

// It has an item, and its output is at most half full.
pub spec fn Reading.is_free_to_work(self) -> Bool {
  @input.size > 0 and (if @output is some(output) { output.size * 2 <= output.capacity })
}

// Its input is full, and not from a surge, while the next stage has all but run out of items.
pub spec fn Reading.is_swamped(self) -> Bool {
  @input.size == @input.capacity
    and @input.swing * 2 <= @input.capacity
    and (if @output is some(output) { output.size * 8 <= output.capacity })
}

// Returns the share to ask for. `need` is the stage's average share of late, and `share` is its
// present one. With work waiting and room for it, the stage asks for at least `trickle`, so that
// the last few items get through even if its minimum is 0.
pub fn request(
  reading: Reading,
  need: Share,
  share: Share,
  trickle: Share,
  crowding: Fill = 0,
) -> Share {
  claim if reading.is_blocked() { result <= share }
  claim if reading.is_free_to_work() { result >= trickle }
  claim if reading.is_swamped() { result == whole }

  least = if reading.input.size > 0 { trickle } else { 0 }
  pushed = push(reading.input.backlog(), need)
  output = reading.output?.fill() else return max(pushed, least)
  hold_back(max(restrain(pushed, need, output, crowding), least), output, min(share, need))
}

// What the input queue calls for. Since `need` follows the shares that were granted, this is a
// proportional-integral controller whose integral can't wind up in overload.
fn push(input: Fill, need: Share) -> Share {
  // This runs from half of the need, at an empty queue, to all of it at the target.
  base: Share = need * (full + 2 * (min(input, target) - target)) / full

  // Above that, each term takes a part of what's left of the processor. If they were added up, a
  // costly stage would ask for all of it after a small rise, and starve the less important ones.
  excess: Fill = max(input - target, 0) * full / (full - target)
  square: Fill = excess * excess / full
  cube: Fill = square * excess / full

  // The first term starts gently, or two costly stages would do the same between them. It scales
  // with the need, which is too slow for a stage that has been idle, so the second one doesn't.
  raise(raise(base, need * square / whole), cube)
}

// Takes a share part of the way to the whole processor.
fn raise(share: Share, part: Fill) -> Share { share + (whole - share) * part / full }

// Crowding is how often a stage has run out of room of late. It's complete after about a second of
// that at the default interval, and stays so if that happens in one interval out of four.
pub fn next_crowding(reading: Reading, crowding: Fill) -> Fill {
  min(crowding * 127 / 128 + if was_tight(reading) { full / 32 } else { 0 }, full)
}

// Whether the output may have been full at some time in the interval, even if it isn't now.
pub fn was_tight(reading: Reading) -> Bool {
  reading.output is some(output) and output.size + output.swing >= output.capacity
}

// A crowded stage's input is full because of a later stage, so it asks for no more than its need.
// It couldn't use more, and would take it from the stage that's holding it up, which could keep the
// backlog going for ever. A nearly empty output shows that it's no longer waiting for that stage.
fn restrain(pushed: Share, need: Share, output: Fill, crowding: Fill) -> Share {
  restraint = if output > full / 8 { crowding } else { 0 }
  pushed - max(pushed - need, 0) * restraint / full
}

// As the output queue goes from half full to full, the request falls to three quarters of `held`.
// Falling further would make the shares of a fast pipeline swing.
fn hold_back(pushed: Share, output: Fill, held: Share) -> Share {
  floor = min(pushed, held * 3 / 4)
  room: Fill = min(2 * (full - output), full)
  floor + (pushed - floor) * room / full
}

// A long period needs fewer switches between stages, but does its work in spurts that the queues
// have to absorb. The gap between the two thresholds keeps a period from flipping back and forth.
pub fn next_period(reading: Reading, period: Period, longest: Period) -> Period {
  claim if period <= longest { result <= longest }

  // Swings are hard to predict, so this is written to need no branches.
  shorter: Period = max(period / 2, 1)
  longer: Period = min(period * 2, longest)
  calm = if reading.swings_over(16) { period } else { longer }
  if reading.swings_over(4) { shorter } else { calm }
}

// Whether either queue swung by more than one part in `parts`.
fn Reading.swings_over(self, parts: u8) -> Bool {
  @input.swings_over(parts) | (@output is some(output) and output.swings_over(parts))
}

// The first item doesn't count, since no period is short enough to move less than that.
fn Level.swings_over(self, parts: u8) -> Bool { (@swing - 1) * parts > @capacity }
