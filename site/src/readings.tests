import ./evening { Evening }
import ./guest_list { GuestList }
import ./helpers { ropes_of }
import ./ropes { Policy, Reach, Rule }

fn printed(ropes: Ropes) -> List<Text> {
  exact = figures(ropes)
  [exact.low_anchor, exact.high_anchor, exact.spread, exact.low, exact.high].map(it => write(it, 0))
}

test "each rule's anchors, spread and ropes are those worked by hand" {
  mean = ropes_of([10, 20, 30], :mean, 25)
  expect of(mean) == Reading { low: -5.0, high: 45.0 }
  expect printed(mean) == ["20", "20", "10", "−5", "45"]

  median = ropes_of([0, 4, 5, 20], :median, 30)
  expect of(median) == Reading { low: -3.0, high: 12.0 }
  expect printed(median) == ["4.5", "4.5", "2.5", "−3", "12"]

  quartiles = ropes_of([2, 4, 8, 14], :quartiles, 10)
  expect of(quartiles) == Reading { low: -5.0, high: 19.0 }
  expect printed(quartiles) == ["3", "11", "8", "−5", "19"]
}

test "only an exact measure loses its last zeros" {
  expect [35_000, 35_500, 35_001, -1, 1_234_567].map(top => write(fraction(top, 1000), 0))
    == ["35", "35.5", "35.00", "0.00", "1,234.57"]
  expect write(fraction(170, 1), 2) == "1.70"
}

test "a half is rounded away from zero" {
  expect [1025, -1025, 1024, -1024].map(top => write(fraction(top, 1000), 0))
    == ["1.03", "−1.03", "1.02", "−1.02"]
}

test "a rope is drawn where it's printed" (list: GuestList, policy: Policy) {
  ropes = Ropes.around(list.values().sorted(), policy)
  expect (of(ropes).low - F64(figures(ropes).low.halves) / 200.0).abs() < 0.01
  expect (of(ropes).high - F64(figures(ropes).high.halves) / 200.0).abs() < 0.01
}

test "a rope isn't rounded onto a value that it shuts out" {
  // The high rope is at 77.997.
  crowd: List<Value> = [
    3, 9, 12, 14, 15, 16, 17, 18, 19, 20, 20, 21, 22, 23, 24, 25, 27, 28, 31, 34, 39, 46, 54, 65,
    80, 110,
  ]
  expect write_ropes(ropes_of(crowd, :mean, 20), 0) == ("−17.07", "77.99")
  expect write_ropes(ropes_of(crowd.map(value => -value), :mean, 20), 0) == ("−77.99", "17.07")
}

fn in_hundredths(text: Str) -> Int {
  Int(
    (numbers.read(text) catch _ { panic("a rope is a number") }).in_places(2) else panic("it fits")
  )
}

test "the printed ropes give the true verdict" (
  first: i8,
  rest: List<i8>,
  rule: Rule,
  reach: Reach,
) {
  ropes = ropes_of(([first] + rest[..min(rest.size, 40)]).map(number => Value(number)), rule, reach)
  (low_text, high_text) = write_ropes(ropes, 0)
  (low, high) = (in_hundredths(low_text), in_hundredths(high_text))
  for value in -300..=300 { expect ropes.admits(value) == (low <= 100 * value <= high) }
}

// A rope can stand farther out than any guest could, where `numbers.read` would refuse it.
fn long_hundredths(text: Str) -> Int {
  (whole, fraction) = text.replace(",", "").replace("−", "-").cut('.')
  "{whole}{(fraction else "").pad_end(2, fill: '0')}".to_int() else panic("a rope is a number")
}

test "the printed ropes give the true verdict on long numbers" (list: GuestList, policy: Policy) {
  for round in Evening(list.values(), policy).rounds {
    (low_text, high_text) = write_ropes(round.ropes, 0)
    (low, high) = (long_hundredths(low_text), long_hundredths(high_text))
    for near in [low / 100, high / 100] {
      for number in near - 2..=near + 2 {
        value = Value.of(number) else continue
        expect round.ropes.admits(value) == (low <= 100 * value <= high)
      }
    }
  }
}
