// The number line that the terraces share. One far guest would shrink everyone else to a sliver,
// so those who are very far from the last ropes are squeezed into a margin at the end.
import ./axis { Axis }
import ./night { Night }
import ./readings

pub data Scale { axis: Axis, left: F64, right: F64, lowest: F64, highest: F64 }

// A guest is far if they're beyond the last ropes by this many times the width between them.
const far = 2.0
const margin_share = 0.2

pub fn Scale.new(nights: [Night], left: F64, right: F64) -> Scale {
  values = nights[0].list.values().sorted().map(value => F64(value))
  (lowest, highest) = (values[0], values[values.size - 1])
  (low, high) = widest_last_ropes(nights)
  reach = if high > low { far * (high - low) } else { highest - lowest }
  near = values.filter(value => low - reach <= value <= high + reach)

  // An early rope can be a long way from anyone, and then its slab just runs off the edge.
  near_ropes = nights
    .flat_map(night => rope_positions(night))
    .filter(rope => low - reach / 4.0 <= rope <= high + reach / 4.0)

  margin = (right - left) * margin_share
  axis = Axis.showing(
    near + near_ropes,
    if lowest < low - reach { left + margin } else { left },
    if highest > high + reach { right - margin } else { right },
  )
  Scale { axis, left, right, lowest, highest }
}

fn rope_positions(night: Night) -> List<F64> {
  all_ropes = night.evening.rounds.map(round => readings.of(round.ropes))
  all_ropes.map(reading => reading.low) + all_ropes.map(reading => reading.high)
}

fn widest_last_ropes(nights: [Night]) -> (F64, F64) {
  last_ropes = nights.map(night => readings.of(night.ropes(night.last_round())))
  var low = last_ropes[0].low, high = last_ropes[0].high
  for reading in last_ropes {
    (low, high) = (min(low, reading.low), max(high, reading.high))
  }

  (low, high)
}

// Values keep their order in the margins too, so a guest is still drawn on the right side of a
// rope.
pub fn Scale.x(self, value: F64) -> F64 {
  if value < @axis.low {
    return @axis.left - (@axis.left - @left) * @squeeze(@axis.low - value, @axis.low - @lowest)
  }

  if value > @axis.high {
    return @axis.right
      + (@right - @axis.right) * @squeeze(value - @axis.high, @highest - @axis.high)
  }

  @axis.x(value)
}

// Whether a value is beyond either end of the number line, where `x` can only give the edge.
pub fn Scale.is_off_the_edge(self, value: F64) -> Bool {
  (value < @axis.low and @x(value) <= @left) or (value > @axis.high and @x(value) >= @right)
}

pub fn Scale.cuts_off_a_slab(self, night: Night) -> Bool {
  rope_positions(night).any(rope => @is_off_the_edge(rope))
}

// How much of a margin a distance takes up, on a logarithmic scale.
fn Scale.squeeze(self, distance: F64, farthest: F64) -> F64 {
  unit = (@axis.high - @axis.low) / 4.0
  min(0.9 * (1.0 + distance / unit).ln() / (1.0 + max(farthest, 1.0) / unit).ln(), 1.0)
}

// The left and right of each margin that's in use.
pub fn Scale.margins(self) -> List<(F64, F64)> {
  [(@left, @axis.left), (@axis.right, @right)].filter(((from, to)) => from < to)
}
