// A number line: which values are in view, and where each is drawn.
import ./numbers
import ./widths

pub data Axis { low: F64, high: F64, left: F64, right: F64 }

// Even a crowd that's all alike gets this many units of floor.
const least_span = 4.0

// An axis from `left` to `right` that shows all of these values, with a little room at each end.
pub fn Axis.showing(values: [F64], left: F64, right: F64) -> Axis {
  require not values.is_empty()

  var least = values[0], most = values[0]
  for value in values { (least, most) = (min(least, value), max(most, value)) }
  half_span = max((most - least) * 1.12, least_span) / 2.0
  middle = (least + most) / 2.0
  Axis { low: middle - half_span, high: middle + half_span, left, right }
}

pub fn Axis.units_per_pixel(self) -> F64 { (@high - @low) / (@right - @left) }

pub fn Axis.x(self, value: F64) -> F64 { @left + (value - @low) / @units_per_pixel() }

pub data Tick { key value: Int, x: F64, label: Text? }

// The ticks for a drawing of this width. A number is left off if either edge would cut it.
pub fn Axis.number_line(self, places: Int, width: F64) -> List<Tick> {
  @ticks(places).map(value => {
    (x, label) = (@x(F64(value)), numbers.write(value, places))
    half = widths.half_with_margin(label)
    Tick { value, x, label: if half <= x <= width - half { label } else { none } }
  })
}

// Round values in view, far enough apart to be written with this many decimals.
fn Axis.ticks(self, places: Int) -> List<Int> {
  longest = numbers.write(whole(max(@low.abs(), @high.abs()).ceil()), places)
  step = round_step(widths.between_ticks(longest) * @units_per_pixel())
  var ticks = List<Int>()
  var tick = whole((@low / F64(step)).ceil()) * step
  while F64(tick) <= @high {
    ticks.push(tick)
    tick += step
  }

  ticks
}

// The first of 1, 2, 5, 10, 20 and so on that's large enough.
fn round_step(least: F64) -> Int {
  var power = 1
  loop {
    for factor in [1, 2, 5] {
      if F64(factor * power) >= least { return factor * power }
    }

    power *= 10
  }
}

fn whole(number: F64) -> Int {
  number.to_int() else panic("an axis is near the guests' values")
}
