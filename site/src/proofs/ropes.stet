// Why each room's whole-number rule is the textbook's.
part of ropes

import ../textbook { Fraction, whole }

spec fn tenths(reach: Reach) -> Fraction { Fraction { top: reach, bottom: 10 } }

// The code adds up each guest's squared gap, which comes to n times the top of the textbook's
// variance. The textbook's comparison is then the code's, with both sides multiplied by n.
proof fn mean_agrees(crowd: [Value], reach: Reach, value: Value) {
  require 1 <= crowd.size <= max_guests
  claim around_mean(crowd, reach).side(value)
    == textbook.side_by_mean(whole(value), crowd.map(it => Int(it)), tenths(reach))

  spec numbers = crowd.map(it => Int(it))
  spec (n, total) = (crowd.size, crowd.sum())
  spec spread = n * numbers.sum(x => x * x) - total * total
  prove numbers.sum() == total
  squared_gaps_expand(crowd, n, total)
  prove around_mean(crowd, reach).measures is :mean(count, sum, scatter)
    and count == n
    and sum == total
    and scatter == n * spread
  if n == 1 {
    prove spread == 0
  } else {
    spec gap = n * value - total
    scaling_keeps_order(100 * (n - 1) * gap * gap, reach * reach * n * spread, n)
  }
}

// Σ(nx − t)² = n²Σx² − 2ntΣx + Σt²
proof fn squared_gaps_expand(crowd: [Value], n: Count, t: Total) {
  claim crowd.sum(it => squared_gap(it, n, t))
    == n * n * crowd.map(it => Int(it)).sum(x => x * x)
      - 2 * n * t * crowd.sum()
      + crowd.size * t * t

  if crowd.size > 0 { squared_gaps_expand(crowd[..crowd.size - 1], n, t) }
}

proof fn median_agrees(crowd: [Value], reach: Reach, value: Value) {
  require 1 <= crowd.size <= max_guests
  claim around_median(crowd, reach).side(value)
    == textbook.side_by_median(whole(value), crowd.map(it => Int(it)), tenths(reach))
}

proof fn quartiles_agree(crowd: [Value], reach: Reach, value: Value) {
  require 1 <= crowd.size <= max_guests, is_ascending(crowd)
  claim around_quartiles(crowd, reach).side(value)
    == textbook.side_by_quartiles(whole(value), crowd.map(it => Int(it)), tenths(reach))

  spec (numbers, n) = (crowd.map(it => Int(it)), crowd.size)
  if n > 1 {
    prove n - n / 2 == (n + 1) / 2
    spec (low, high) = (textbook.median(numbers[..n / 2]), textbook.median(numbers[(n + 1) / 2..]))
    prove low.top <= high.top and low.bottom == 2 and high.bottom == 2
    prove around_quartiles(crowd, reach).measures is :quartiles(lower, upper)
      and lower == low.top
      and upper == high.top
  }
}
