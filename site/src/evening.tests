import random
import ./model { model_exits }
import ./ropes { Reach, Rule, max_value }

fn exits(values: [Value], rule: Rule, reach: Reach) -> List<Int?> {
  evening = Evening(values, Policy { rule, reach })
  values.map(value => evening.exit_round(value))
}

test "removing one outlier makes the next" {
  // With 100 there, the upper rope is at 75.8. Without it, that's at 16.8.
  expect exits([100, 3, 4, 4, 5, 5, 5, 6, 6, 20], :mean, 20)
    == [some(0), none, none, none, none, none, none, none, none, some(1)]
}

test "both ends leave in the same round" {
  expect exits([-50, 9, 10, 11, 70], :median, 30) == [some(0), none, none, none, some(0)]
}

test "a calm crowd has one round, and its guests on the ropes stay" {
  evening = Evening([10, 20, 30], Policy { rule: :mean, reach: 10 })
  expect evening.rounds.size == 1
  expect evening.roll_call([10, 20, 30], 1) == RollCall { inside: [0, 1, 2], outside: [] }
}

test "the roll call follows the rounds" {
  values: List<Value> = [100, 3, 4, 4, 5, 5, 5, 6, 6, 20]
  evening = Evening(values, Policy { rule: :mean, reach: 20 })
  expect evening.roll_call(values, 0).outside.is_empty()
  expect evening.roll_call(values, 1).outside == [0]
  expect evening.roll_call(values, 2).outside == [0, 9]
}

test "every room agrees with the textbook" (first: i8, rest: List<i8>, rule: Rule, reach: Reach) {
  values: List<Value> = ([first] + rest[..min(rest.size, 40)]).map(number => Value(number))
  expect exits(values, rule, reach) == model_exits(values, rule, reach)
}

type HouseSize = Int where 1 <= it <= max_guests
type Stretch = Int where 1 <= it <= max_value / 256

// Stretching and sliding a list changes nobody's fate. So the model can judge the small numbers,
// where floating point is safe, while the club gets twelve digits with the same ties.
test "a full house of long numbers agrees with the textbook" (
  seed: Int,
  size: HouseSize,
  stretch: Stretch,
  rule: Rule,
  reach: Reach,
) {
  var rng = random.new(seed)
  for guests in [size, max_guests] {
    small = List<Value>.filled_by(guests, _ => 255 / (1 + rng.below(40)) + rng.below(2) - 1)
    expected = model_exits(small, rule, reach)
    expect exits(small.map(value => max_value - stretch * value), rule, reach) == expected
    expect exits(small.map(value => stretch * value - max_value), rule, reach) == expected
  }
}

test "every small crowd agrees with the textbook, ties and all" {
  choices: List<Value> = [0, 1, 2, 4, 9]
  for size in 1..=5 {
    for code in 0..5.pow(size) {
      values = List.filled_by(size, place => choices[code / 5.pow(place) % 5])
      for rule in Rule.all {
        expect exits(values, rule, 10) == model_exits(values, rule, 10)
      }
    }
  }
}
