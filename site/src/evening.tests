import random
import ./ropes { Reach, Rule, max_value }

fn exits(values: [Value], rule: Rule, reach: Reach) -> List<Int?> {
  evening = Evening(values, Policy { rule, reach })
  values.map(value => evening.exit_round(value))
}

test "removing one outlier makes the next" {
  // With 100 there, the upper rope is at 75.8. Without it, that's at 16.8.
  expect exits([100, 3, 4, 4, 5, 5, 5, 6, 6, 20], :mean, 20)
    == [some(0), none, none, none, none, none, none, none, none, some(1)]
}

test "both ends leave in the same round" {
  expect exits([-50, 9, 10, 11, 70], :median, 30) == [some(0), none, none, none, some(0)]
}

test "a calm crowd has one round, and its guests on the ropes stay" {
  evening = Evening([10, 20, 30], Policy { rule: :mean, reach: 10 })
  expect evening.rounds.size == 1
  expect evening.roll_call([10, 20, 30], 1) == RollCall { inside: [0, 1, 2], outside: [] }
}

test "the roll call follows the rounds" {
  values: List<Value> = [100, 3, 4, 4, 5, 5, 5, 6, 6, 20]
  evening = Evening(values, Policy { rule: :mean, reach: 20 })
  expect evening.roll_call(values, 0).outside.is_empty()
  expect evening.roll_call(values, 1).outside == [0]
  expect evening.roll_call(values, 2).outside == [0, 9]
}

// The model follows the textbook in floating point. Its numbers are small, so a tie is within a
// hair of the rope and nothing else is.
fn model_median(numbers: [F64]) -> F64 {
  var left: List<F64> = numbers
  left.sort_with((a, b) => a < b)
  while left.size > 2 { left = left[1..left.size - 1] }
  left.sum() / F64(left.size)
}

fn model_ropes(crowd: [F64], rule: Rule, reach: F64) -> (F64, F64) {
  if crowd.size == 1 { return (crowd[0], crowd[0]) }
  match rule {
    :mean => {
      mean = crowd.sum() / F64(crowd.size)
      deviation = (crowd.sum(x => (x - mean) * (x - mean)) / F64(crowd.size - 1)).sqrt()
      (mean - reach * deviation, mean + reach * deviation)
    }
    :median => {
      median = model_median(crowd)
      mad = model_median(crowd.map(x => (x - median).abs()))
      (median - reach * mad, median + reach * mad)
    }
    :quartiles => {
      var ascending: List<F64> = crowd
      ascending.sort_with((a, b) => a < b)
      lower = model_median(ascending[..crowd.size / 2])
      upper = model_median(ascending[(crowd.size + 1) / 2..])
      (lower - reach * (upper - lower), upper + reach * (upper - lower))
    }
  }
}

fn model_exits(values: [Value], rule: Rule, reach: Reach) -> List<Int?> {
  var exits = List<Int?>.filled(values.size, none)
  for round in 0..values.size {
    var crowd = List<F64>()
    for guest, value in values {
      if exits[guest] is none { crowd.push(F64(value)) }
    }

    (low, high) = model_ropes(crowd, rule, F64(reach) / 10.0)
    for guest, value in values {
      is_outside = F64(value) < low - 1e-10 or F64(value) > high + 1e-10
      if is_outside and exits[guest] is none { exits[guest] = round }
    }
  }

  exits
}

test "every room agrees with the textbook" (first: i8, rest: List<i8>, rule: Rule, reach: Reach) {
  values: List<Value> = ([first] + rest[..min(rest.size, 40)]).map(number => Value(number))
  expect exits(values, rule, reach) == model_exits(values, rule, reach)
}

type HouseSize = Int where 1 <= it <= max_guests
type Stretch = Int where 1 <= it <= max_value / 256

// Stretching and sliding a list changes nobody's fate. So the model can judge the small numbers,
// where floating point is safe, while the club gets twelve digits with the same ties.
test "a full house of long numbers agrees with the textbook" (
  seed: Int,
  size: HouseSize,
  stretch: Stretch,
  rule: Rule,
  reach: Reach,
) {
  var rng = random.new(seed)
  for guests in [size, max_guests] {
    small = List<Value>.filled_by(guests, _ => 255 / (1 + rng.below(40)) + rng.below(2) - 1)
    expected = model_exits(small, rule, reach)
    expect exits(small.map(value => max_value - stretch * value), rule, reach) == expected
    expect exits(small.map(value => stretch * value - max_value), rule, reach) == expected
  }
}

test "every small crowd agrees with the textbook, ties and all" {
  choices: List<Value> = [0, 1, 2, 4, 9]
  for size in 1..=5 {
    for code in 0..5.pow(size) {
      values = List.filled_by(size, place => choices[code / 5.pow(place) % 5])
      for rule in Rule.all {
        expect exits(values, rule, 10) == model_exits(values, rule, 10)
      }
    }
  }
}
