import random
import ./guest_list { Guest, GuestList }
import ./ropes { Policy, Value, max_value }
import ./samples { Sample }

test "four guests are all named, and of five or more the rest are counted" {
  played = Night(Sample.commutes.list(), Policy { rule: :mean, reach: 20 })
  expect List.filled_by(7, count => names(played, played.list.everyone()[..count])) == [
    "Nobody",
    "Ada",
    "Ada and Ben",
    "Ada, Ben and Cleo",
    "Ada, Ben, Cleo and Dev",
    "Ada, Ben, Cleo and 2 others",
    "Ada, Ben, Cleo and 3 others",
  ]
}

test "a name with a comma is put in quotation marks" {
  name = each("Lee, Cleo", "Lee,Cleo", "Lee, “Cleo”", "“Lee, Cleo", "“Al” Lee, “Bo”", `"Lee","Bo"`)
  expect set_apart(name) == "“{name}”"
}

test "a name is left alone if it has no comma, or is in quotation marks already" {
  name = each(
    "Cleo Lee",
    "“Lee, Cleo”",
    `"Lee, Cleo"`,
    "‘Lee, Cleo’",
    "'O'Brien, Pat'",
    "« Lee, Cleo »",
    "“Lee, “CJ” Cleo”",
    `"Lee, "CJ" Cleo"`,
  )
  expect set_apart(name) == name
}

// The number (top + sign × √(square / divisor) / 200) / bottom, which is never worked out. It's
// only compared with others, in whole numbers.
data Exact { top: i128, bottom: i128, sign: i128 = 0, square: i128 = 0, divisor: i128 = 1 }

// 1, 0 or -1, as it's above, at or below this many two-hundredths.
fn Exact.against(self, halves: Int) -> i128 {
  gap = halves * @bottom - 200 * @top
  (@sign * @square - gap * gap.abs() * @divisor).sign()
}

fn Exact.rounds_to(self, hundredths: Int) -> Bool {
  (below, above) = (@against(2 * hundredths - 1), @against(2 * hundredths + 1))
  (below > 0 or (below == 0 and hundredths > 0)) and (above < 0 or (above == 0 and hundredths < 0))
}

// `inward` is 1 for a low rope, -1 for a high one, and otherwise 0.
fn expect_printed(text: Str, figure: Exact, inward: Int) {
  (whole, fraction) = text.replace(",", "").replace("−", "-").cut('.')
  printed = "{whole}{(fraction else "").pad_end(2, fill: '0')}".to_int() else panic("it's a number")
  nearest = [printed - 1, printed, printed + 1].first_where(it => figure.rounds_to(it)) else printed
  expect figure.rounds_to(nearest)

  miss = figure.against(2 * nearest)
  is_value = nearest % 100 == 0 and (nearest / 100).abs() <= max_value
  expect printed == if is_value and miss == inward { nearest + inward } else { nearest }
  expect ((fraction else "").size < 2) == (miss == 0 and nearest % 10 == 0)
}

fn middle_two(numbers: [i128]) -> i128 {
  ascending = numbers.sorted()
  ascending[(numbers.size - 1) / 2] + ascending[numbers.size / 2]
}

// The anchors, the spread, the low rope and the high one, from the formulas in README.md.
fn exact_working(ascending: [i128], policy: Policy) -> List<Exact> {
  (n, tenths) = (ascending.size, i128(policy.reach))
  match policy.rule {
    :mean => {
      mean = Exact { top: ascending.sum(), bottom: n, divisor: max(n - 1, 1) }
      unit = 400 * n * (n * ascending.sum(x => x * x) - mean.top * mean.top)
      [
        mean,
        Exact { ..mean, top: 0, sign: 1, square: 100 * unit },
        Exact { ..mean, sign: -1, square: tenths * tenths * unit },
        Exact { ..mean, sign: 1, square: tenths * tenths * unit },
      ]
    }
    :median => {
      median = 20 * middle_two(ascending)
      mad = middle_two(ascending.map(x => (40 * x - median).abs())) / 2
      in_fortieths([median, mad, median - mad * tenths / 10, median + mad * tenths / 10])
    }
    :quartiles => {
      half = max(n / 2, 1)
      (lower, upper) = (20 * middle_two(ascending[..half]), 20 * middle_two(ascending[n - half..]))
      slack = (upper - lower) * tenths / 10
      in_fortieths([lower, upper, upper - lower, lower - slack, upper + slack])
    }
  }
}

fn in_fortieths(tops: [i128]) -> List<Exact> { tops.map(top => Exact { top, bottom: 40 }) }

fn expect_true_working(values: [Value], policy: Policy) {
  guests = values.map(value => Guest { name: "", value })
  played = Night(GuestList { title: "", unit: "", places: 0, guests }, policy)
  for index, round in played.evening.rounds {
    shown = working(played, index).map(((_, figures)) => figures).join(" to ")
    texts = shown.replace(" and ", " to ").split_text(" to ").map(text => Text(text))
    figures = exact_working(round.crowd.map(value => i128(value)), policy)
    expect texts.size == figures.size
    for i, figure in figures {
      inward = if i == figures.size - 2 { 1 } else if i == figures.size - 1 { -1 } else { 0 }
      expect_printed(texts[i], figure, inward)
    }
  }
}

test "every figure in the working is the true one, rounded as it would be by hand" (
  list: GuestList,
  policy: Policy,
) {
  expect_true_working(list.values(), policy)
}

// Generated lists seldom have a size whose mean can end in half a hundredth.
test "the working is true and rounded as by hand for a class of 40, and for a full house" (
  seed: u32,
  middle: i16,
  policy: Policy,
) {
  var rng = random.new(seed)
  size = if seed % 4 == 0 { 200 } else { 40 }
  expect_true_working(List<Value>.filled_by(size, _ => middle + rng.below(9)), policy)
}

test "the working is true for a full house at the two ends of the number line" (policy: Policy) {
  lows = each(1, 100, 199)
  values = List<Value>.filled_by(200, i => if i < lows { -max_value } else { max_value })
  expect_true_working(values, policy)
}
