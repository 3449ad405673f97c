// The model follows the textbook in floating point. Its numbers are small, so a tie is within a
// hair of the rope and nothing else is.
import ./ropes { Reach, Rule, Value }

fn model_median(numbers: [F64]) -> F64 {
  var left: List<F64> = numbers
  left.sort_with((a, b) => a < b)
  while left.size > 2 { left = left[1..left.size - 1] }
  left.sum() / F64(left.size)
}

fn model_ropes(crowd: [F64], rule: Rule, reach: F64) -> (F64, F64) {
  if crowd.size == 1 { return (crowd[0], crowd[0]) }
  match rule {
    :mean => {
      mean = crowd.sum() / F64(crowd.size)
      deviation = (crowd.sum(x => (x - mean) * (x - mean)) / F64(crowd.size - 1)).sqrt()
      (mean - reach * deviation, mean + reach * deviation)
    }
    :median => {
      median = model_median(crowd)
      mad = model_median(crowd.map(x => (x - median).abs()))
      (median - reach * mad, median + reach * mad)
    }
    :quartiles => {
      var ascending: List<F64> = crowd
      ascending.sort_with((a, b) => a < b)
      lower = model_median(ascending[..crowd.size / 2])
      upper = model_median(ascending[(crowd.size + 1) / 2..])
      (lower - reach * (upper - lower), upper + reach * (upper - lower))
    }
  }
}

pub fn model_exits(values: [Value], rule: Rule, reach: Reach) -> List<Int?> {
  var exits = List<Int?>.filled(values.size, none)
  for round in 0..values.size {
    var crowd = List<F64>()
    for guest, value in values {
      if exits[guest] is none { crowd.push(F64(value)) }
    }

    (low, high) = model_ropes(crowd, rule, F64(reach) / 10.0)
    for guest, value in values {
      is_outside = F64(value) < low - 1e-10 or F64(value) > high + 1e-10
      if is_outside and exits[guest] is none { exits[guest] = round }
    }
  }

  exits
}
