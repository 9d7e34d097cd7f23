// The fixed-point numbers that the rest of the package works in.

// The whole processor, in the millionths that shares are counted in.
pub const whole = 1_000_000

pub type Share = Int where 0 <= it <= whole

pub const top_importance = 10

// A stage's weight in overload, and its rank among the borrowers of its class.
pub type Importance = Int where 1 <= it <= top_importance

// A time in milliseconds. Each period divides all the longer ones, so they all end together at an
// adjustment, and shares that fit the processor can always be delivered on time.
pub type Period = Int where 1 <= it <= 1024 and it.is_power_of_two()

// How many items a queue can hold.
pub type Capacity = Int where 1 <= it < 1 << 32

// Processor time that a stage has used.
pub type Used = Duration where it >= 0s

pub fn nanoseconds(time: Duration) -> i128 { i128(time.micros()) * 1000 }
