// Picks out the drops that a single burst of input causes. The queues can't show that, since later
// ones may be high for reasons of their own, as after a cold start. This is for the second
// rule in blame.stet.
//
// Items that come in a rush make a group, so steady video has groups of one. A burst is a group
// that's larger than any of late, in a pipeline that has been losing nothing.

// A drop or a group is recent until this many more stretches have begun.
const recent_stretches = 16

type Countdown = Int where 0 <= it <= recent_stretches

pub type Burst {
  // The items in the group that's under way, and whether there was no recent drop when it began.
  group_size: Size = 0,
  was_calm: Bool = true,

  // The items in the largest recent group. If that was a burst, it can account for a drop for each
  // extra one, and `allowance` of those are left.
  largest_size: Size = 1,
  allowance: Size = 0,

  // For how many more stretches that group is recent, and the last drop.
  largest_countdown: Countdown = recent_stretches,
  drop_countdown: Countdown = 0,
}

pub fn Burst.new() -> Burst { Burst {} }

// Call this for each item that's offered.
pub fn Burst.count(edit self, is_rushed: Bool, starts_stretch: Bool) {
  if starts_stretch {
    @largest_countdown = max(@largest_countdown - 1, 0)
    @drop_countdown = max(@drop_countdown - 1, 0)
  }

  if not is_rushed {
    if @largest_countdown == 0 { @note_largest(allowance: 0) }
    @group_size = 0
    @was_calm = @drop_countdown == 0
  }

  // A group that's only as large shows that the other was no single burst.
  @group_size += 1
  if @group_size >= @largest_size {
    is_extra = @was_calm and @group_size > @largest_size
    @note_largest(allowance: if is_extra { @allowance + 1 } else { 0 })
  }
}

fn Burst.note_largest(edit self, allowance: Size) {
  @largest_size = @group_size
  @largest_countdown = recent_stretches
  @allowance = allowance
}

// Call this for each item that's dropped. Returns true if a burst accounts for it.
pub fn Burst.explains_drop(edit self) -> Bool {
  @drop_countdown = recent_stretches
  if @allowance == 0 { return false }
  @allowance -= 1
  true
}
