import ./night { by_value }
import ./ropes { Policy, Reach, Rule }
import ./samples { Sample }
import ./typed_list { TypedList }

fn night_of(numbers: [i8], rule: Rule, reach: Reach) -> Night {
  lines = numbers.map(number => "{Int(number) * Int(number).abs()}").join("\n")
  list = typed_list.try_read(TypedList { lines }) else panic("those are numbers")
  Night(list, Policy { rule, reach })
}

test "every guest is drawn in view, and on the right side of the ropes" (
  first: i8,
  rest: List<i8>,
  rule: Rule,
  reach: Reach,
) {
  expect_true_scenes(night_of([first] + rest[..min(rest.size, 20)], rule, reach), 0.0)
}

// A long number can be nearer to a rope than floating point can tell. The verdict is still exact.
const long_number_blur = 0.05

test "guests with numbers of any length are on the right side of the ropes, to a twentieth of a pixel" (
  list: GuestList,
  policy: Policy,
) {
  expect_true_scenes(Night(list, policy), long_number_blur)
}

test "a guest who is a hair inside a rope is drawn at it, but isn't said to be on it" {
  list = typed_list.read(TypedList { lines: "42506199\n1\n0\n0" })
  played = Night(list, Policy { rule: :mean, reach: 15 })
  expect played.standing(0, played.beat(0)) == :dancing
  expect_true_scenes(played, long_number_blur)
}

fn expect_true_scenes(played: Night, blur: F64) {
  for step in 0..=played.last_step() {
    beat = played.beat(step)
    for width in [420.0, 880.0] {
      expect_true_scene(played, beat, wide_view(played, beat, width), width, blur)
      expect_true_scene(played, beat, camera(played, beat, width), width, blur)
      if beat.phase != :door { expect_crowd_fills_view(played, beat, width) }
    }
  }
}

fn expect_true_scene(played: Night, beat: Beat, axis: Axis, width: F64, blur: F64) {
  shown = Scene(played, beat, axis, depths(by_value(played.list)), width)
  expect shown.people.map(person => person.guest).sorted() == played.list.everyone()
  expect shown.people.count(person => person.y == pavement) == played.roll_call(beat).outside.size
  expect 0.0 < shown.low.x <= shown.high.x < width - lean
  expect_readable_numbers(shown, width)

  for person in shown.people {
    expect 0.0 < person.x < width
    x = person.x - slant * (floor_front - person.y)
    past_rope = max(shown.low.x - x, x - shown.high.x)
    match person.standing {
      :dancing => expect past_rope < blur
      :on_rope => expect past_rope.abs() < 1e-6 + blur
      :spotted => expect past_rope > -blur
      :outside => expect person.y == pavement
    }
  }
}

// From left to right, every number under the floor has room of its own, on the floor.
fn expect_readable_numbers(shown: Scene, width: F64) {
  expect shown.low.plaque_x < shown.high.plaque_x

  var spans = List<(F64, F64)>()
  for rope in [shown.low, shown.high] {
    expect rope.plaque_width >= 2.0 * widths.half_with_margin(rope.label)
    spans.push((rope.plaque_x - rope.plaque_width / 2.0, rope.plaque_x + rope.plaque_width / 2.0))
  }

  for tick in shown.ticks {
    half = widths.half_with_margin(tick.label else continue)
    spans.push((tick.x - half, tick.x + half))
  }

  spans.sort_with((a, b) => a.0 < b.0)
  var taken = 0.0
  for (left, right) in spans {
    expect taken <= left and right <= width

    // Two that only touch can seem to overlap, in a float's last digit.
    taken = right - 1e-9
  }
}

// A drag holds the view still, so the ropes can be anywhere, even past an edge.
test "both plaques can be read wherever the ropes are, and hang by them if there's room" (
  list: GuestList,
  policy: Policy,
  low_x: i16,
  zoom: u8,
) {
  width = each(420.0, 880.0)
  played = Night(list, policy)
  ropes = readings.of(played.ropes(0))
  span = max(ropes.high - ropes.low, 4.0) * (0.5 + F64(zoom))
  low = ropes.low - span * F64(low_x % 1000) / width
  axis = Axis { low, high: low + span, left: 0.0, right: width }
  shown = Scene(played, played.beat(0), axis, depths(by_value(list)), width)
  expect_readable_numbers(shown, width)

  if shown.low.plaque_width <= shown.low.x and shown.high.x + shown.high.plaque_width <= width {
    expect (shown.low.plaque_x + shown.low.plaque_width / 2.0 - shown.low.x).abs() < 3.0
    expect (shown.high.plaque_x - shown.high.plaque_width / 2.0 - shown.high.x).abs() < 3.0
  }
}

test "the longest figures fit side by side on a phone" {
  list = typed_list.read(TypedList { lines: "-999999999999\n999999999998" })
  expect_true_scenes(Night(list, Policy { rule: each(Rule.all), reach: 49 }), long_number_blur)
}

// The number line is drawn right across the floor, which is wider than the axis.
fn expect_crowd_fills_view(played: Night, beat: Beat, width: F64) {
  axis = camera(played, beat, width)
  shown = Scene(played, beat, axis, depths(by_value(played.list)), width)
  var left = shown.low.x, right = shown.high.x
  for person in shown.people {
    if person.standing == :outside { continue }
    x = person.x - slant * (floor_front - person.y)
    (left, right) = (min(left, x), max(right, x))
  }

  is_narrowest = (axis.high - axis.low - 4.0).abs() < 0.001
  expect right - left >= width / 3.0 or is_narrowest
}

test "however far out some guests were, those who are left fill a third of the view" (
  first: u8,
  crowd: List<u8>,
  far: List<(i8, u8)>,
  policy: Policy,
) {
  near = ([first] + crowd[..min(crowd.size, 20)]).map(number => "{number}")
  typos = far[..min(far.size, 4)].map(((digits, zeros)) => "{Int(digits) * 10.pow(zeros % 5)}")
  list = typed_list.read(TypedList { lines: (near + typos).join("\n") })
  expect_true_scenes(Night(list, policy), 0.0)
}

test "a crowd that's all alike keeps the narrowest view" {
  list = typed_list.read(TypedList { lines: "170\n".repeat(9) + "1700" })
  played = Night(list, Policy { rule: :mean, reach: 20 })
  axis = camera(played, played.beat(played.last_step()), 880.0)
  expect (axis.low, axis.high) == (168.0, 172.0)
}

test "the queue on the street is in the order that they left" {
  played = Night(Sample.commutes.list(), Policy { rule: :mean, reach: 20 })
  beat = played.beat(played.last_step())
  shown = Scene(played, beat, camera(played, beat, 880.0), depths(by_value(played.list)), 880.0)
  var queue = shown.people.filter(person => person.y == pavement)
  queue.sort_with((a, b) => a.x < b.x)
  expect queue.map(person => played.list.guests[person.guest].name)
    == ["Milo", "Dev", "Rosa", "Uma", "Ivo", "Gus"]
}
