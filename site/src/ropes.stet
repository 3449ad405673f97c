// Where each room puts its ropes, and who is outside them.
//
// A value that's exactly on a rope stays, so the verdict can't be left to floating point. Every
// rule here is multiplied out until it compares two whole numbers.
import ./textbook { Side }

part proofs/ropes

// These two limits keep the squares in the rule of the mean inside an i128.
pub const max_value = 999_999_999_999
pub const max_guests = 200

// A guest's number, counted in the list's last decimal place. In a list of 1.5 and 2.25, the values
// are 150 and 225.
pub type Value = Int where -max_value <= it <= max_value

// How many spreads away the ropes stand, in tenths.
pub type Reach = Int where 10 <= it <= 50

pub type Rule = mean | median | quartiles
pub data Policy { rule: Rule, reach: Reach }

type Count = Int where 1 <= it <= max_guests
type Total = Int where -max_guests * max_value <= it <= max_guests * max_value
type Square = i128 where 0 <= it <= max_square
type Scatter = i128 where 0 <= it <= max_guests * max_square
type Multiple = Int where -8 * max_value <= it <= 8 * max_value

const max_gap: i128 = 2 * max_guests * max_value
const max_square = max_gap * max_gap

// What a room has measured of its crowd. A median can end in a half, so it's kept doubled, and the
// median of the distances from one is kept quadrupled.
pub type Measures =
  | mean(count: Count, total: Total, scatter: Scatter)
  | median(twice_median: Multiple, four_mads: Multiple)
  | quartiles(twice_lower: Multiple, twice_upper: Multiple)

pub data Ropes { measures: Measures, reach: Reach }

pub spec fn is_ascending(values: [Value]) -> Bool {
  every j in 0..values.size {
    every i in 0..j { values[i] <= values[j] }
  }
}

// Where `admits` and `touches` put a value.
pub spec fn Ropes.side(self, value: Value) -> Side {
  if not @admits(value) { :beyond } else if @touches(value) { :on_rope } else { :between }
}

// The ropes stand exactly where the textbook puts them, for any value at all.
pub spec fn follow_the_textbook(ropes: Ropes, crowd: [Value], policy: Policy) -> Bool {
  opaque

  crowd.size >= 1
    and every value: Value { ropes.side(value) == textbook.side(value, crowd, policy) }
}

pub fn Ropes.around(crowd: [Value], policy: Policy) -> Ropes {
  proved require 1 <= crowd.size <= max_guests, is_ascending(crowd)

  claim follow_the_textbook(result, crowd, policy)

  // No round can empty the room.
  claim any value in crowd { result.admits(value) }
  claim never panics
  claim terminates

  ropes = match policy.rule {
    :mean => around_mean(crowd, policy.reach)
    :median => around_median(crowd, policy.reach)
    :quartiles => around_quartiles(crowd, policy.reach)
  }

  prove crowd.sorted() == crowd
  prove every value: Value { ropes.side(value) == textbook.side(value, crowd, policy) } by {
    match policy.rule {
      :mean => mean_agrees(crowd, policy.reach, value)
      :median => median_agrees(crowd, policy.reach, value)
      :quartiles => quartiles_agree(crowd, policy.reach, value)
    }
  }

  ropes
}

pub fn Ropes.admits(self, value: Value) -> Bool { @overshoot(value) <= 0 }

pub fn Ropes.touches(self, value: Value) -> Bool { @overshoot(value) == 0 }

// Moving a slider outward never shuts out someone whom the same crowd's ropes admitted before.
pub proof fn wider_is_never_stricter(crowd: [Value], narrow: Policy, wide: Policy, value: Value) {
  require 1 <= crowd.size <= max_guests, is_ascending(crowd)
  require narrow.rule == wide.rule, narrow.reach <= wide.reach
  claim if Ropes.around(crowd, narrow).admits(value) { Ropes.around(crowd, wide).admits(value) }

  spec (near, far) = (Ropes.around(crowd, narrow), Ropes.around(crowd, wide))
  prove near.measures == far.measures and near.reach <= far.reach
  match near.measures {
    :mean(_, _, scatter) => {
      // The mean's rule compares squares.
      prove near.reach * near.reach <= far.reach * far.reach
      scaling_keeps_order(near.reach * near.reach, far.reach * far.reach, scatter)
    }
    :median(_, four_mads) => scaling_keeps_order(near.reach, far.reach, four_mads)
    :quartiles(lower, upper) => scaling_keeps_order(near.reach, far.reach, upper - lower)
  }
}

// The two rooms that go by the middle never throw out a guest who is in the middle.
pub proof fn the_middle_stays(crowd: [Value], policy: Policy) {
  require 1 <= crowd.size <= max_guests, is_ascending(crowd), policy.rule != :mean
  claim Ropes.around(crowd, policy).admits(crowd[(crowd.size - 1) / 2])
  claim Ropes.around(crowd, policy).admits(crowd[crowd.size / 2])
}

// Nobody is thrown out from between two guests who may stay.
pub proof fn ropes_have_no_gaps(ropes: Ropes, low: Value, value: Value, high: Value) {
  require low <= value <= high, ropes.admits(low), ropes.admits(high)
  claim ropes.admits(value)

  if ropes.measures is :mean(count, total, _) {
    square_between(count * low - total, count * value - total, count * high - total)
  }
}

proof fn square_between(low: Int, number: Int, high: Int) {
  require low <= number <= high
  claim number * number <= low * low or number * number <= high * high
}

// This is positive outside the ropes, zero on one and negative between them. Only its sign means
// anything.
fn Ropes.overshoot(self, value: Value) -> i128 {
  claim never panics

  match @measures {
    // |value - mean| against reach × the sample standard deviation, with both sides squared. A lone
    // guest's deviation is taken to be zero.
    :mean(count, total, scatter) =>
      100 * max(count - 1, 1) * squared_gap(value, count, total) - @reach * @reach * scatter
    :median(twice_median, four_mads) => 20 * (2 * value - twice_median).abs() - @reach * four_mads
    :quartiles(twice_lower, twice_upper) => {
      past_quartile = max(twice_lower - 2 * value, 2 * value - twice_upper)
      10 * past_quartile - @reach * (twice_upper - twice_lower)
    }
  }
}

// The square of a value's distance from the mean, times the square of the count.
fn squared_gap(value: Value, count: Count, total: Total) -> Square {
  gap = i128(count * value - total)
  gap * gap
}

fn around_mean(crowd: [Value], reach: Reach) -> Ropes {
  proved require 1 <= crowd.size <= max_guests
  claim any value in crowd { result.admits(value) }
  claim result.reach == reach
  claim result.measures is :mean(n, sum, squares)
    and n == crowd.size
    and sum == crowd.sum()
    and squares == crowd.sum(it => squared_gap(it, n, sum))

  count: Count = crowd.size
  total: Total = crowd.sum()
  var scatter: i128 = 0
  for at, value in crowd {
    invariant scatter == crowd[..at].sum(it => squared_gap(it, count, total))

    invariant 0 <= scatter <= at * max_square

    scatter += squared_gap(value, count, total)
  }

  // Whoever is nearest the mean is no more than one deviation from it.
  spec nearest = crowd.min_by(it => squared_gap(it, count, total)) else crowd[0]
  spec least = squared_gap(nearest, count, total)
  prove 0 <= count * least <= scatter
  prove 100 * max(count - 1, 1) * least <= reach * reach * scatter
  Ropes { measures: :mean(count, total, scatter), reach }
}

fn around_median(crowd: [Value], reach: Reach) -> Ropes {
  proved require 1 <= crowd.size <= max_guests
  claim any value in crowd { result.admits(value) }

  middle = twice_median(crowd.map(value => Int(value)))
  distances = crowd.map(value => (2 * value - middle).abs()).sorted()
  Ropes { measures: :median(middle, twice_median(distances)), reach }
}

// The quartiles are the medians of the lower and the upper half. The middle guest of an odd crowd
// is in neither half, unless they're alone.
fn around_quartiles(crowd: [Value], reach: Reach) -> Ropes {
  proved require 1 <= crowd.size <= max_guests, is_ascending(crowd)
  claim result.admits(crowd[crowd.size / 2])

  values = crowd.map(value => Int(value))
  half = max(1, crowd.size / 2)
  (lower, upper) = (values[..half], values[crowd.size - half..])
  Ropes { measures: :quartiles(twice_median(lower), twice_median(upper)), reach }
}

fn twice_median(ascending: [Int]) -> Int {
  require ascending.size >= 1

  ascending[(ascending.size - 1) / 2] + ascending[ascending.size / 2]
}
