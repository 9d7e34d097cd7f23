import ../shares { percent }

// What importances 1, 2 and 8 are given of what they ask for, to the nearest percent.
fn given(low: Int, middle: Int, high: Int) -> List<Int> {
  demand: Demand = [percent(low), percent(middle), 0, 0, 0, 0, 0, percent(high), 0, 0]
  portions = squeeze(demand, percent(90))
  [0, 1, 7].map(rank => (demand[rank] * portions[rank] / one + 5000) / 10_000)
}

test given {
  10, 20, 60   => [10, 20, 60]
  100, 100, 0  => [30, 60, 0]
  100, 0, 100  => [10, 0, 80]
  100, 100, 30 => [20, 40, 30]
  100, 10, 10  => [70, 10, 10]
  0, 0, 0      => [0, 0, 0]
}

// The model raises a common level, by bisection, until the spare time is used up.
fn model_amounts(demand: Demand, spare: Share) -> List<F64> {
  var low = 0.0, high = 1.0
  for _ in 0..80 {
    level = (low + high) / 2.0
    if amounts_at(demand, level).sum() <= F64(spare) { low = level } else { high = level }
  }

  amounts_at(demand, low)
}

fn amounts_at(demand: Demand, level: F64) -> List<F64> {
  List.filled_by(10, rank => F64(demand[rank]) * min(1.0, level * F64(rank + 1)))
}

test "it agrees with the model to a millionth" (asked: [Share; 10], crowd: u8, spare: Share) {
  var demand: Demand = [0; 10]
  for rank, share in asked { demand[rank] = share * (1 + Int(crowd)) }

  portions = squeeze(demand, spare)
  for rank, amount in model_amounts(demand, spare) {
    expect (F64(demand[rank] * portions[rank]) / F64(one) - amount).abs() < 1.0
  }
}
