// Where everything stands on the dance floor at one beat of the night.
import ./axis { Axis, Tick }
import ./guest_list { GuestList }
import ./night { Beat, Night, Standing }
import ./readings
import ./tags { Area, Spot, Tag }
import ./widths

pub const height = 456.0
pub const floor_back = 130.0
pub const floor_front = 320.0
pub const floor_depth = floor_front - floor_back
pub const pavement = 424.0

// The floor is seen at an angle. A value's line runs to the right by this much for each pixel that
// it goes back, and so do the ropes.
pub const slant = 0.36
pub const lean = slant * floor_depth

const queue_start = 132.0
const bouncer_post = 76.0
const most_featured = 6
const plaque_gap = 2.0

// How much of the floor's width the crowd and its ropes should have, which is a little over a
// third.
const least_share = 0.35

pub data Person { key guest: Int, x: F64, y: F64, standing: Standing }

pub data Rope { x: F64, label: Text, plaque_x: F64, plaque_width: F64 }

pub data Scene {
  low: Rope,
  high: Rope,
  ticks: List<Tick>,
  // They're listed from the back of the floor to the front, which is the order to draw them in.
  people: List<Person>,
  person_size: F64,
  tags: List<Tag>,
  bouncer: (F64, F64),
}

pub fn Scene.new(night: Night, beat: Beat, axis: Axis, depths: [F64], width: F64) -> Scene {
  require depths.size == night.list.guests.size

  // Everyone is in the scene once, with the standing that the night gives them.
  claim is_permutation(
    result.people.map(person => person.guest),
    range_list(0, night.list.guests.size),
  )
  claim every person in result.people { person.standing == night.standing(person.guest, beat) }

  people = place_people(night, beat, axis, depths, width)
  person_size = (0.19 * (width / F64(people.size)).sqrt()).clamp(0.6, 1.1)
  (low, high) = place_ropes(night, beat, axis, width)
  Scene {
    low,
    high,
    ticks: place_ticks(axis, night.list.places, [low, high], width),
    people,
    person_size,
    tags: name_tags(night.list, people, person_size, width),
    bouncer: place_bouncer(people, width),
  }
}

// The view closes in as guests leave, and then holds still while the ropes move. So it has to take
// in the ropes both before and after they do.
pub fn wide_view(night: Night, beat: Beat, width: F64) -> Axis {
  round = beat.rounds_done()
  before = readings.of(night.ropes(max(round - 1, 0)))
  (low, high) = extent(night, round)
  view_of([low, high, before.low, before.high], width)
}

// The view once the ropes have moved. It closes in again if they've left everyone in a sliver.
pub fn camera(night: Night, beat: Beat, width: F64) -> Axis {
  wide = wide_view(night, beat, width)
  if beat.phase == :door { return wide }
  (low, high) = extent(night, beat.round)
  if wide.x(high) - wide.x(low) >= least_share * width { wide } else { view_of([low, high], width) }
}

// The lowest and the highest of a round's ropes and its crowd.
fn extent(night: Night, round: Int) -> (F64, F64) {
  (crowd, ropes) = (night.evening.rounds[round].crowd, readings.of(night.ropes(round)))
  (min(F64(crowd[0]), ropes.low), max(F64(crowd[crowd.size - 1]), ropes.high))
}

fn view_of(values: [F64], width: F64) -> Axis { Axis.showing(values, 8.0, width - lean) }

// Each plaque hangs toward its own side of its rope. An edge pushes one inward, and that one pushes
// the other. Even the longest two fit side by side on a phone.
fn place_ropes(night: Night, beat: Beat, axis: Axis, width: F64) -> (Rope, Rope) {
  reading = readings.of(night.ropes(beat.round))
  labels = readings.write_ropes(night.ropes(beat.round), night.list.places)
  var low = rope_at(axis.x(reading.low), labels.0, -1.0)
  var high = rope_at(axis.x(reading.high), labels.1, 1.0)

  (leftmost, rightmost) = (low.plaque_width / 2.0, width - high.plaque_width / 2.0)
  apart = (low.plaque_width + high.plaque_width) / 2.0 + plaque_gap
  low.plaque_x = low.plaque_x.clamp(leftmost, rightmost - apart)
  high.plaque_x = min(max(high.plaque_x, low.plaque_x + apart), rightmost)
  (low, high)
}

fn rope_at(x: F64, label: Str, side: F64) -> Rope {
  half = widths.half_with_margin(label) + 6.0
  Rope { x, label, plaque_x: x + side * half, plaque_width: 2.0 * half }
}

// A number is left off if a plaque would cover any of it.
fn place_ticks(axis: Axis, places: Int, ropes: [Rope], width: F64) -> List<Tick> {
  axis.number_line(places, width).map(tick => {
    half = widths.half_with_margin(tick.label else return tick)
    is_covered = ropes.any(rope => (rope.plaque_x - tick.x).abs() < rope.plaque_width / 2.0 + half)
    if is_covered { Tick { ..tick, label: none } } else { tick }
  })
}

// How far back each guest dances, from 0 to 1. Steps of the golden ratio keep those with close
// values well apart.
pub fn depths(by_value: [Int]) -> List<F64> {
  var result = List.filled(by_value.size, 0.0)
  for rank, guest in by_value {
    turns = 0.5 + F64(rank) * 0.618034
    result[guest] = turns - turns.floor()
  }

  result
}

fn place_people(night: Night, beat: Beat, axis: Axis, depths: [F64], width: F64) -> List<Person> {
  claim is_permutation(result.map(person => person.guest), range_list(0, depths.size))
  claim every person in result { person.standing == night.standing(person.guest, beat) }

  queue = List.filled_by(night.last_round(), round => night.leavers(round)).flat_map(it => it)
  spacing = min(88.0, (width - queue_start - 36.0) / F64(max(queue.size - 1, 1)))

  var people = List<Person>()
  for guest, depth in depths {
    standing = night.standing(guest, beat)
    if standing == :outside and queue.find(guest) is some(place) {
      people.push(Person { guest, x: queue_start + F64(place) * spacing, y: pavement, standing })
    } else {
      back = 10.0 + depth * (floor_depth - 26.0)
      x = axis.x(F64(night.list.guests[guest].value)) + slant * back
      people.push(Person { guest, x, y: floor_front - back, standing })
    }
  }

  people.sort_with((a, b) => depths[a.guest] > depths[b.guest])
  people
}

// The few whom the round is about get a name and a value. The rest get a name if it hides nobody.
fn name_tags(list: GuestList, people: [Person], person_size: F64, width: F64) -> List<Tag> {
  outside = people.filter(person => person.standing == :outside).sorted_by(person => person.x)
  queue = outside.map(person => Spot { guest: person.guest, x: person.x, y: person.y + 20.0 })
  stars = people.filter(person => person.standing is :spotted | :on_rope)
  featured = if stars.size <= most_featured {
    tags.fullest(list, overhead(stars, person_size), width)
  } else {
    []
  }

  bodies = people.map(person => body(person, person_size))
  extras = people.filter(
    person => person.standing != :outside and not featured.any(tag => tag.guest == person.guest)
  )
  var spare = tags.names(list, overhead(extras, person_size), width)
  spare.retain(tag => not bodies.any(other => other.overlaps(tag.area())))
  tags.thin_out(featured + tags.fullest(list, queue, width) + spare)
}

fn overhead(people: [Person], size: F64) -> List<Spot> {
  people.map(person => Spot { guest: person.guest, x: person.x, y: body(person, size).top - 5.0 })
}

fn body(person: Person, size: F64) -> Area {
  half = 10.0 * size
  Area {
    left: person.x - half,
    top: person.y - 40.0 * size,
    right: person.x + half,
    bottom: person.y,
  }
}

// The bouncer steps up to the nearest guest who has been spotted, and otherwise minds the door.
fn place_bouncer(people: [Person], width: F64) -> (F64, F64) {
  person = people.last_where(it => it.standing == :spotted) else return (bouncer_post, pavement)
  outward = if person.x > width / 2.0 { 52.0 } else { -52.0 }
  fits = 24.0 < person.x + outward < width - 24.0
  (if fits { person.x + outward } else { person.x - outward }, person.y - 4.0)
}
