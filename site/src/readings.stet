// A round's measures as ordinary numbers, to draw and to print. No verdict depends on them.
import ./numbers
import ./ropes { Ropes, Value }

// The ropes are measured outward from the anchors. Those are the two quartiles, or else they're
// both the mean or the median.
pub data Reading { low_anchor: F64, high_anchor: F64, spread: F64, low: F64, high: F64 }

pub fn of(ropes: Ropes) -> Reading {
  (low_anchor, high_anchor, spread) = match ropes.measures {
    :mean(count, total, scatter) => {
      mean = F64(total) / F64(count)
      (mean, mean, (F64(scatter) / F64(max(count - 1, 1))).sqrt() / F64(count))
    }
    :median(twice, four_mads) => (F64(twice) / 2.0, F64(twice) / 2.0, F64(four_mads) / 4.0)
    :quartiles(lower, upper) => (F64(lower) / 2.0, F64(upper) / 2.0, F64(upper - lower) / 2.0)
  }

  slack = spread * F64(ropes.reach) / 10.0
  Reading { low_anchor, high_anchor, spread, low: low_anchor - slack, high: high_anchor + slack }
}

pub fn Reading.middle(self) -> F64 { (@low_anchor + @high_anchor) / 2.0 }

pub fn average(values: [Value]) -> F64 { F64(values.sum()) / F64(values.size) }

// Writes a measure with two more decimals than the list has, or fewer if they're exact.
pub fn write(measure: F64, places: Int) -> Text {
  rounded = hundredths(measure)
  is_exact = (measure * 100.0 - F64(rounded)).abs() < 1e-6
  if is_exact and rounded % 100 == 0 { return numbers.write(rounded / 100, places) }
  if is_exact and rounded % 10 == 0 { return numbers.write(rounded / 10, places + 1) }
  numbers.write(rounded, places + 2)
}

// Writes the low rope and the high one.
pub fn write_ropes(ropes: Ropes, places: Int) -> (Text, Text) {
  reading = of(ropes)
  (write_rope(ropes, reading.low, 1, places), write_rope(ropes, reading.high, -1, places))
}

// A rope at 77.997 would round to 78.00, and a guest at 78 would seem to have been thrown out from
// on it. Such a rope is rounded inward.
fn write_rope(ropes: Ropes, position: F64, inward: Int, places: Int) -> Text {
  rounded = hundredths(position)
  if rounded % 100 == 0 and Value.of(rounded / 100) is some(value) and not ropes.admits(value) {
    return numbers.write(rounded + inward, places + 2)
  }

  write(position, places)
}

fn hundredths(measure: F64) -> Int {
  (measure * 100.0).round().to_int() else panic("a measure is within a few times the largest value")
}
