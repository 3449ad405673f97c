// A finished evening as a stepped hill. Each round's ropes are a slab that lies on the last one's,
// and each guest stands on the last slab that had room for them.
import ./night { Night, by_value }
import ./readings
import ./tags { Tag }
import ./terrace_scale { Scale }

part proofs/terrace_plan

pub data Climber { key guest: Int, x: F64, y: F64 }

// `y` is the level that the climbers stand on. The slab beside them spans their round's ropes.
pub data Terrace {
  key round: Int,
  y: F64,
  left: F64,
  right: F64,
  ropes: Text,
  climbers: List<Climber>,
}

pub data Plan {
  terraces: List<Terrace>,
  survivors: List<Climber>,
  roof: F64,
  ground: F64,
  tags: List<Tag>,
}

pub const slab_height = 40.0
pub const climber_size = 0.58

const roof_height = 72.0
const climber_width = 11.0

pub spec fn guests_of(climbers: [Climber]) -> [Int] { climbers.map(climber => climber.guest) }

pub fn Plan.new(night: Night, scale: Scale, width: F64) -> Plan {
  spec everyone = range_list(0, night.list.guests.size)

  // Each round has its own terrace, with just those who left in it. The roof has those who stayed.
  claim result.terraces.size == night.evening.rounds.size
  claim every round, level in result.terraces {
    level.round == round
      and is_permutation(
        guests_of(level.climbers),
        everyone.filter(guest => night.exit_round(guest) == round),
      )
  }

  claim is_permutation(
    guests_of(result.survivors),
    everyone.filter(guest => night.exit_round(guest) is none),
  )

  // So everyone is there, once.
  claim is_permutation(
    result.terraces.flat_map(level => guests_of(level.climbers)) + guests_of(result.survivors),
    everyone,
  )

  ground = roof_height + slab_height * F64(night.last_round() + 1)
  terraces = List.filled_by(night.last_round() + 1, round => terrace(night, round, scale, ground))
  stayers = by_value(night.list).filter(guest => night.exit_round(guest) is none)
  survivors = stand(night, stayers, scale, roof_height, 44.0)
  proof everyone_is_placed(night, terraces, survivors)
  Plan {
    terraces,
    survivors,
    roof: roof_height,
    ground,
    tags: tags.thin_out(terraces.flat_map(it => name_tags(night, it, width))),
  }
}

fn terrace(night: Night, round: Int, scale: Scale, ground: F64) -> Terrace {
  claim result.round == round and is_permutation(guests_of(result.climbers), night.leavers(round))

  y = ground - slab_height * F64(round)
  reading = readings.of(night.ropes(round))
  (low, high) = readings.write_ropes(night.ropes(round), night.list.places)
  Terrace {
    round,
    y,
    left: scale.x(reading.low),
    right: scale.x(reading.high),
    ropes: "{low} to {high}",
    climbers: stand(night, night.leavers(round), scale, y, 14.0),
  }
}

// Guests who would hide each other are piled up, as in a dot plot, within the headroom.
fn stand(night: Night, ascending: [Int], scale: Scale, y: F64, headroom: F64) -> List<Climber> {
  claim is_permutation(guests_of(result), ascending)

  xs = ascending.map(guest => scale.x(F64(night.list.guests[guest].value)))
  var last_in_row = List<F64>(), rows = List<Int>()
  for x in xs {
    row = last_in_row.find_where(last => x - last >= climber_width) else last_in_row.size
    if row == last_in_row.size { last_in_row.push(x) } else { last_in_row[row] = x }
    rows.push(row)
  }

  rise = min(15.0, headroom / F64(max(last_in_row.size - 1, 1)))
  var climbers = List.filled_by(xs.size, i => Climber {
    guest: ascending[i],
    x: xs[i],
    y: y - rise * F64(rows[i]),
  })

  // The top of a pile is drawn first, so that it's behind the rest.
  climbers.sort_with((a, b) => a.y < b.y)
  climbers
}

// Those who share a value share a tag, over the top of their pile.
fn name_tags(night: Night, terrace: Terrace, width: F64) -> List<Tag> {
  var piles = Map<Int, List<Climber>>()
  for climber in terrace.climbers {
    piles.get_or_insert(night.list.guests[climber.guest].value, []).push(climber)
  }

  piles.values().map(pile => {
    top = pile[0]
    value = night.list.number(night.list.guests[top.guest].value)
    text = if pile.size == 1 {
      tags.name_and_value(night.list, top.guest)
    } else {
      "{pile.size} guests · {value}"
    }

    Tag(top.guest, text, top.x, top.y - 27.0, width)
  })
}
