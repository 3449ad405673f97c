// A round's measures as ordinary numbers, to draw and to print. No verdict depends on them.
import ./numbers
import ./ropes { Ropes, Value }

// Where the ropes stand, near enough to draw them.
pub data Reading { low: F64, high: F64 }

pub fn of(ropes: Ropes) -> Reading {
  (low_anchor, high_anchor, spread) = match ropes.measures {
    :mean(count, total, scatter) => {
      mean = F64(total) / F64(count)
      (mean, mean, (F64(scatter) / F64(max(count - 1, 1))).sqrt() / F64(count))
    }
    :median(twice, four_mads) => (F64(twice) / 2.0, F64(twice) / 2.0, F64(four_mads) / 4.0)
    :quartiles(lower, upper) => (F64(lower) / 2.0, F64(upper) / 2.0, F64(upper - lower) / 2.0)
  }

  slack = spread * F64(ropes.reach) / 10.0
  Reading { low: low_anchor - slack, high: high_anchor + slack }
}

// A number to print, counted in halves of a hundredth of the list's last place, and rounded down.
// Students check these by hand, and floating point would round some of them the wrong way.
pub type Figure { halves: Int, is_exact: Bool }

// The ropes are measured outward from the anchors. Those are the two quartiles, or else they're
// both the mean or the median.
pub data Figures {
  low_anchor: Figure,
  high_anchor: Figure,
  spread: Figure,
  low: Figure,
  high: Figure,
}

pub fn figures(ropes: Ropes) -> Figures {
  match ropes.measures {
    :mean(count, total, scatter) => Figures {
      low_anchor: fraction(total, count),
      high_anchor: fraction(total, count),
      spread: mean_plus_deviations(count, 0, scatter, 10),
      low: mean_plus_deviations(count, total, scatter, -ropes.reach),
      high: mean_plus_deviations(count, total, scatter, ropes.reach),
    }
    :median(twice, four_mads) => from_quarters(2 * twice, 2 * twice, four_mads, ropes.reach)
    :quartiles(lower, upper) =>
      from_quarters(2 * lower, 2 * upper, 2 * (upper - lower), ropes.reach)
  }
}

fn from_quarters(low_anchor: Int, high_anchor: Int, spread: Int, reach: Int) -> Figures {
  Figures {
    low_anchor: fraction(low_anchor, 4),
    high_anchor: fraction(high_anchor, 4),
    spread: fraction(spread, 4),
    low: fraction(10 * low_anchor - reach * spread, 40),
    high: fraction(10 * high_anchor + reach * spread, 40),
  }
}

// The mean, plus this many tenths of a standard deviation.
fn mean_plus_deviations(count: Int, total: Int, scatter: i128, tenths: Int) -> Figure {
  (square, divisor) = (400 * tenths * tenths * scatter, max(count - 1, 1))
  root = whole_root(square / divisor)
  is_whole = root * root * divisor == square

  // A root that's taken away has to be rounded up, for the answer to be rounded down.
  offset = Int(if tenths >= 0 { root } else if is_whole { -root } else { -root - 1 })
  figure = fraction(200 * total + offset, 200 * count)
  Figure { ..figure, is_exact: figure.is_exact and is_whole }
}

const root_limit: i128 = 8_000_000_000_000_000_000

// The square root, rounded down. An i128 has no `isqrt`.
fn whole_root(square: i128) -> i128 {
  require 0 <= square < root_limit * root_limit
  claim result >= 0 and result * result <= square < (result + 1) * (result + 1)

  var low: i128 = 0, high = root_limit
  while high - low > 1 {
    invariant 0 <= low < high and low * low <= square < high * high

    middle = (low + high) / 2
    if middle * middle <= square { low = middle } else { high = middle }
  }

  low
}

fn fraction(top: Int, bottom: Int) -> Figure {
  scaled = 200 * i128(top)
  Figure { halves: Int(scaled.floor_div(bottom)), is_exact: scaled % bottom == 0 }
}

pub fn average(values: [Value]) -> Figure { fraction(values.sum(), values.size) }

pub fn Figure.is_zero(self) -> Bool { @is_exact and @halves == 0 }

// The nearest hundredth. A half goes away from zero.
fn Figure.hundredths(self) -> Int {
  if @is_exact and @halves < 0 { @halves.floor_div(2) } else { (@halves + 1).floor_div(2) }
}

// Writes a figure with two more decimals than the list has, or fewer if they're exact.
pub fn write(figure: Figure, places: Int) -> Text {
  if figure.is_exact and figure.halves % 200 == 0 {
    return numbers.write(figure.halves / 200, places)
  }

  if figure.is_exact and figure.halves % 20 == 0 {
    return numbers.write(figure.halves / 20, places + 1)
  }

  numbers.write(figure.hundredths(), places + 2)
}

// Writes the low rope and the high one.
pub fn write_ropes(ropes: Ropes, places: Int) -> (Text, Text) {
  exact = figures(ropes)
  (write_rope(ropes, exact.low, 1, places), write_rope(ropes, exact.high, -1, places))
}

// A rope at 77.997 would round to 78.00, and a guest at 78 would seem to have been thrown out from
// on it. Such a rope is rounded inward.
fn write_rope(ropes: Ropes, position: Figure, inward: Int, places: Int) -> Text {
  rounded = position.hundredths()
  if rounded % 100 == 0 and Value.of(rounded / 100) is some(value) and not ropes.admits(value) {
    return numbers.write(rounded + inward, places + 2)
  }

  write(position, places)
}
