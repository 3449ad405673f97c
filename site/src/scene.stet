// Where everything stands on the dance floor at one beat of the night.
import ./axis { Axis }
import ./night { Beat, Night, Standing }
import ./readings { Reading }
import ./tags { Area, Tag }

pub const height = 456.0
pub const floor_back = 130.0
pub const floor_front = 320.0
pub const pavement = 424.0

// The floor is seen at an angle. A value's line runs to the right by this much for each pixel that
// it goes back, and so do the ropes.
pub const slant = 0.36

const queue_start = 132.0
const bouncer_post = 76.0

pub data Person { key guest: Int, x: F64, y: F64, standing: Standing }

pub data Scene {
  axis: Axis,
  ropes: Reading,
  // They're listed from the back of the floor to the front, which is the order to draw them in.
  people: List<Person>,
  person_size: F64,
  tags: List<Tag>,
  bouncer: (F64, F64),
}

pub fn Scene.new(night: Night, beat: Beat, axis: Axis, depths: [F64], width: F64) -> Scene {
  people = place_people(night, beat, axis, depths, width)
  person_size = (5.5 / F64(people.size).sqrt()).clamp(0.6, 1.1)
  Scene {
    axis,
    ropes: readings.of(night.ropes(beat.round)),
    people,
    person_size,
    tags: name_tags(night, people, person_size, width),
    bouncer: place_bouncer(people, width),
  }
}

// The view closes in as guests leave, and then holds still while the ropes move. So it has to take
// in the ropes both before and after they do.
pub fn camera(night: Night, beat: Beat, width: F64) -> Axis {
  round = beat.rounds_done()
  (before, after) = (readings.of(night.ropes(max(round - 1, 0))), readings.of(night.ropes(round)))
  crowd = night.evening.rounds[round].crowd.map(value => F64(value))
  right = width - slant * (floor_front - floor_back)
  Axis.showing(crowd + [before.low, before.high, after.low, after.high], 8.0, right)
}

// How far back each guest dances, from 0 to 1. Steps of the golden ratio keep those with close
// values well apart.
pub fn depths(by_value: [Int]) -> List<F64> {
  var result = List.filled(by_value.size, 0.0)
  for rank, guest in by_value {
    turns = 0.5 + F64(rank) * 0.618034
    result[guest] = turns - turns.floor()
  }

  result
}

fn place_people(night: Night, beat: Beat, axis: Axis, depths: [F64], width: F64) -> List<Person> {
  queue = List.filled_by(night.last_round(), round => night.leavers(round)).flat_map(it => it)
  spacing = min(74.0, (width - queue_start - 24.0) / F64(max(queue.size - 1, 1)))

  var people = List<Person>()
  for guest, depth in depths {
    standing = night.standing(guest, beat)
    if standing == :outside and queue.find(guest) is some(place) {
      people.push(Person { guest, x: queue_start + F64(place) * spacing, y: pavement, standing })
    } else {
      back = 10.0 + depth * (floor_front - floor_back - 26.0)
      x = axis.x(F64(night.list.guests[guest].value)) + slant * back
      people.push(Person { guest, x, y: floor_front - back, standing })
    }
  }

  people.sort_with((a, b) => depths[a.guest] > depths[b.guest])
  people
}

// Whoever the round is about gets a name and a value. The rest get a name if it hides nobody.
fn name_tags(night: Night, people: [Person], person_size: F64, width: F64) -> List<Tag> {
  bodies = people.map(person => body(person, person_size))
  var wanted = List<Tag>(), spare = List<Tag>()
  for person in people {
    name = tags.short_name(night.list.guests[person.guest].name)
    full = tags.name_and_value(night.list, person.guest)
    overhead = person.y - 40.0 * person_size - 5.0
    match person.standing {
      :spotted | :on_rope => wanted.push(Tag(person.guest, full, person.x, overhead, width))
      :outside => wanted.push(Tag(person.guest, full, person.x, person.y + 20.0, width))
      :dancing => spare.push(Tag(person.guest, name, person.x, overhead, width))
    }
  }

  spare.retain(tag => not bodies.any(other => other.overlaps(tag.area())))
  tags.thin_out(wanted + spare)
}

fn body(person: Person, size: F64) -> Area {
  half = 10.0 * size
  Area {
    left: person.x - half,
    top: person.y - 40.0 * size,
    right: person.x + half,
    bottom: person.y,
  }
}

// The bouncer steps up to the nearest guest who has been spotted, and otherwise minds the door.
fn place_bouncer(people: [Person], width: F64) -> (F64, F64) {
  person = people.last_where(it => it.standing == :spotted) else return (bouncer_post, pavement)
  outward = if person.x > width / 2.0 { 52.0 } else { -52.0 }
  fits = 24.0 < person.x + outward < width - 24.0
  (if fits { person.x + outward } else { person.x - outward }, person.y - 4.0)
}
