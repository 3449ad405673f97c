// Where a statistics book would put the ropes, in exact fractions. None of this runs. It's what
// `ropes` is proved against, so it must never share a function with that file.
import ./ropes { Policy, Value, max_value }

pub type Side = between | on_rope | beyond

// Where this value stands against the ropes that this crowd sets. The crowd may be in any order.
pub spec fn side(value: Int, crowd: [Value], policy: Policy) -> Side {
  opaque

  require crowd.size >= 1

  ascending = crowd.sorted().map(it => Int(it))
  multiple = Fraction { top: policy.reach, bottom: 10 }
  match policy.rule {
    :mean => side_by_mean(whole(value), ascending, multiple)
    :median => side_by_median(whole(value), ascending, multiple)
    :quartiles => side_by_quartiles(whole(value), ascending, multiple)
  }
}

// mean ± multiple × SD. The SD is a square root, so it's the squares that are compared.
pub spec fn side_by_mean(value: Fraction, crowd: [Int], multiple: Fraction) -> Side {
  gap = minus(value, Fraction { top: crowd.sum(), bottom: crowd.size })
  against(times(gap, gap), times(times(multiple, multiple), sample_variance(crowd)))
}

// (n Σx² − (Σx)²) / n(n − 1), or zero for a lone guest.
pub spec fn sample_variance(crowd: [Int]) -> Fraction {
  n = crowd.size
  if n == 1 { return whole(0) }
  Fraction { top: n * crowd.sum(x => x * x) - crowd.sum() * crowd.sum(), bottom: n * (n - 1) }
}

// median ± multiple × MAD
pub spec fn side_by_median(value: Fraction, ascending: [Int], multiple: Fraction) -> Side {
  require ascending.size >= 1, every x in ascending { x.abs() <= max_value }

  middle = median(ascending)

  // The distances all have the same bottom as the median, so their tops are enough to rank them.
  tops = ascending.map(x => minus(whole(x), middle).top.abs()).sorted()
  slack = times(multiple, times(median(tops), Fraction { top: 1, bottom: middle.bottom }))
  side_of(value, minus(middle, slack), plus(middle, slack))
}

// From Q1 − multiple × IQR to Q3 + multiple × IQR. A lone guest is both quartiles.
pub spec fn side_by_quartiles(value: Fraction, ascending: [Int], multiple: Fraction) -> Side {
  require ascending.size >= 1

  n = ascending.size
  if n == 1 {
    return side_of(value, whole(ascending[0]), whole(ascending[0]))
  }

  (lower, upper) = (median(ascending[..n / 2]), median(ascending[(n + 1) / 2..]))
  slack = times(multiple, minus(upper, lower))
  side_of(value, minus(lower, slack), plus(upper, slack))
}

// The middle number, or the average of the middle two, in halves.
pub spec fn median(ascending: [Int]) -> Fraction {
  require ascending.size >= 1

  half = ascending.size / 2
  if ascending.size % 2 == 1 { return Fraction { top: 2 * ascending[half], bottom: 2 } }
  Fraction { top: ascending[half - 1] + ascending[half], bottom: 2 }
}

spec fn side_of(value: Fraction, low: Fraction, high: Fraction) -> Side {
  if is_less(value, low) or is_less(high, value) { return :beyond }
  if is_less(low, value) and is_less(value, high) { :between } else { :on_rope }
}

spec fn against(distance: Fraction, limit: Fraction) -> Side {
  if is_less(limit, distance) { return :beyond }
  if is_less(distance, limit) { :between } else { :on_rope }
}

// Every fraction here has a positive bottom. None is reduced.
pub spec data Fraction { top: Int, bottom: Int }

pub spec fn whole(number: Int) -> Fraction { Fraction { top: number, bottom: 1 } }

spec fn plus(a: Fraction, b: Fraction) -> Fraction {
  Fraction { top: a.top * b.bottom + b.top * a.bottom, bottom: a.bottom * b.bottom }
}

spec fn minus(a: Fraction, b: Fraction) -> Fraction {
  Fraction { top: a.top * b.bottom - b.top * a.bottom, bottom: a.bottom * b.bottom }
}

spec fn times(a: Fraction, b: Fraction) -> Fraction {
  Fraction { top: a.top * b.top, bottom: a.bottom * b.bottom }
}

spec fn is_less(a: Fraction, b: Fraction) -> Bool { a.top * b.bottom < b.top * a.bottom }
