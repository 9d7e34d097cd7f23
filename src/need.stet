// Averages the shares that a stage has had, to find what it needs.
//
// A request is built on this average, so it mustn't move faster than the stage's input queue can
// show the effect. If it did, it would overshoot in both directions, and the stage would take turns
// at starving itself and the others. So it's paced by the queue's items, and not only by the clock.

import ./feedback { Level }
import ./units { Share, whole }

// The average is over at least this many adjustments, and this many moves of the queue.
const shortest = 32

// A share is multiplied by this, so that small corrections aren't rounded away.
const scale = 1 << 32

// A wait is only counted this far, so that it can be multiplied by any capacity.
const longest_wait = 1 << 24

type Scaled = Int where 0 <= it < (whole + 1) * scale
type Memory = Size where it >= shortest
type Wait = Int where 0 <= it <= longest_wait

pub type Need {
  scaled: Scaled = 0,

  // About how many adjustments the average is over.
  memory: Memory = shortest,

  // The adjustments since the input queue last moved.
  wait: Wait = 0,
}

pub fn Need.new() -> Need { Need {} }

pub fn Need.share(self) -> Share { @scaled / scale }

// Takes in the share that the stage had in the last interval, and what its input did.
pub fn Need.update(edit self, share: Share, input: Level) {
  @keep_pace(input)
  @scaled += (share - @share()) * scale / @memory
}

// Steers the memory toward the time that the input takes to move by its whole length.
fn Need.keep_pace(edit self, input: Level) {
  @wait = min(@wait + 1, longest_wait)
  span = @wait * max(input.capacity, shortest)
  if input.swing > 0 {
    // An empty queue already shows that the need is too high, however long the queue is. It may
    // have been empty at some time in the interval, even if it isn't now.
    wanted = if input.size <= input.swing { @wait * shortest } else { span }
    @memory = max((7 * @memory + wanted / input.swing) / 8, shortest)
    @wait = 0
  } else if input.size == 0 and span / shortest > @memory {
    // Some 32 items are overdue, so the input has stopped, and its pace no longer says anything.
    @memory = shortest
    @wait = 0
  }
}
