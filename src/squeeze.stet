// Decides how much of its request each stage keeps in overload.
//
// Stages of equal importance keep equal portions. So this works on one total for each importance,
// and takes the same time however many stages there are.

import ./units { Share, top_importance }

// A fraction, in fixed point. It's much finer than a share, since it may scale thousands of them.
pub const one = 1 << 32
pub type Portion = Int where 0 <= it <= one

// Both are indexed by importance less 1. Demand is what stages ask for beyond their minimums.
pub type Demand = [Size; top_importance]
pub type Portions = [Portion; top_importance]

// Portions are in proportion to importance, but none is above 1. What an important stage therefore
// leaves goes to the less important ones.
pub fn squeeze(demand: Demand, spare: Share) -> Portions {
  claim handed_out(demand, result, 0) <= spare * one
  claim if demand.sum() <= spare {
    every portion in result { portion == one }
  } else {
    // Nothing is left over, except by rounding the portions down.
    handed_out(demand, result, 0) + demand.sum() > spare * one
  }

  claim favors_importance(result)

  var portions: Portions = [one; top_importance]
  if demand.sum() <= spare { return portions }

  var weight = 0
  for rank in 0..top_importance {
    invariant weight == weight_below(demand, rank)

    weight += demand[rank] * (rank + 1)
  }

  var left = spare * one, portion: Portion = one
  for rank in reverse 0..top_importance {
    invariant weight == weight_below(demand, rank)
    invariant left >= 0 and left + handed_out(demand, portions, rank) == spare * one
    invariant every high in rank..top_importance { portion <= portions[high] }
    invariant left < portion * demand[..rank].sum() + demand.sum()

    // Taking the smaller also keeps what rounding left over from favoring a lower rank.
    if demand[rank] > 0 { portion = min(portion, left * (rank + 1) / weight) }
    proof fits(demand[rank], rank + 1, weight, portion, left)
    proof weight_is_bounded(demand, rank + 1)
    proof leaves_little(demand[..rank].sum(), demand[rank], rank + 1, weight, portion, left)
    portions[rank] = portion
    left -= demand[rank] * portion
    weight -= demand[rank] * (rank + 1)
  }

  portions
}

// What the ranks from `from` up are given, times `one`.
pub spec fn handed_out(demand: Demand, portions: Portions, from: Int) -> Int {
  range_list(0, top_importance)
    .sum(rank => if rank >= from { demand[rank] * portions[rank] } else { 0 })
}

pub spec fn favors_importance(portions: Portions) -> Bool {
  every high in 0..top_importance {
    every low in 0..high { portions[low] <= portions[high] }
  }
}

spec fn weight_below(demand: Demand, rank: Int) -> Int {
  claim result >= 0

  if 0 < rank <= top_importance {
    weight_below(demand, rank - 1) + demand[rank - 1] * rank
  } else {
    0
  }
}

// A rank never takes more than is left, since its own weight is part of the total.
proof fn fits(amount: Int, importance: Int, weight: Int, portion: Int, left: Int) {
  require amount >= 0, importance > 0, portion >= 0, left >= 0, amount * importance <= weight
  require if amount > 0 { portion <= left * importance / weight }
  claim amount * portion <= left
}

proof fn weight_is_bounded(demand: Demand, rank: Int) {
  require 0 <= rank <= top_importance
  claim weight_below(demand, rank) <= rank * demand[..rank].sum()

  if rank > 0 { weight_is_bounded(demand, rank - 1) }
}

// If the lower ranks kept as large a portion as this one, only rounding would be left over.
proof fn leaves_little(
  lower: Int,
  amount: Int,
  importance: Int,
  weight: Int,
  portion: Int,
  left: Int,
) {
  require lower >= 0, amount >= 0, importance > 0, left >= 0
  require weight <= importance * (lower + amount)
  claim if weight > 0 and portion == left * importance / weight {
    left - amount * portion < portion * lower + lower + amount
  }
}
