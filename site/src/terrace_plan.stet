// A finished evening as a stepped hill. Each round's ropes are a slab that lies on the last one's,
// and each guest stands on the last slab that had room for them.
import ./night { Night, by_value }
import ./readings
import ./tags { Spot }
import ./terrace_names { Label, Names, Space }
import ./terrace_scale { Scale }

part proofs/terrace_plan

pub data Climber { key guest: Int, x: F64, y: F64 }

// `y` is the level that the climbers stand on. The slab beside them spans their round's ropes.
pub data Terrace {
  key round: Int,
  y: F64,
  height: F64,
  left: F64,
  right: F64,
  runs_off_left: Bool,
  runs_off_right: Bool,
  ropes: Text,
  climbers: List<Climber>,
  labels: List<PlacedLabel>,
  unnamed: Int,
}

// A label at its height on the hill. `y` is the text's baseline. Its stem goes up from its guest's
// head to `stem_top`.
pub data PlacedLabel { text: Text, left: F64, width: F64, y: F64, head: (F64, F64), stem_top: F64 }

pub data Plan { terraces: List<Terrace>, survivors: List<Climber>, roof: F64, ground: F64 }

pub const climber_size = 0.58

const roof_height = 72.0
const climber_width = 11.0
const climber_height = 25.0
const least_height = 40.0
const line_height = 16.0

// From a guest's feet to the baseline of the lowest name. This clears a followed guest's halo.
const name_rise = 33.0

pub spec fn guests_of(climbers: [Climber]) -> [Int] { climbers.map(climber => climber.guest) }

pub fn Plan.new(night: Night, scale: Scale, width: F64) -> Plan {
  spec everyone = range_list(0, night.list.guests.size)

  // Each round has its own terrace, with just those who left in it. The roof has those who stayed.
  claim result.terraces.size == night.evening.rounds.size
  claim every round, level in result.terraces {
    level.round == round
      and is_permutation(
        guests_of(level.climbers),
        everyone.filter(guest => night.exit_round(guest) == round),
      )
  }

  claim is_permutation(
    guests_of(result.survivors),
    everyone.filter(guest => night.exit_round(guest) is none),
  )

  // So everyone is there, once.
  claim is_permutation(
    result.terraces.flat_map(level => guests_of(level.climbers)) + guests_of(result.survivors),
    everyone,
  )

  names = List.filled_by(night.last_round() + 1, round => names_of(night, round, scale, width))
  heights = names.map(it => height_for(it))
  levels = List.filled_by(heights.size, round => roof_height + heights[round..].sum())
  terraces =
    List.filled_by(names.size, round => terrace(night, round, scale, levels[round], names[round]))
  stayers = by_value(night.list).filter(guest => night.exit_round(guest) is none)
  survivors = stand(night, stayers, scale, roof_height, 44.0)
  proof everyone_is_placed(night, terraces, survivors)
  Plan { terraces, survivors, roof: roof_height, ground: levels[0] }
}

fn terrace(night: Night, round: Int, scale: Scale, y: F64, names: Names) -> Terrace {
  claim result.round == round and is_permutation(guests_of(result.climbers), night.leavers(round))

  reading = readings.of(night.ropes(round))
  (low, high) = readings.write_ropes(night.ropes(round), night.list.places)
  Terrace {
    round,
    y,
    height: height_for(names),
    left: scale.x(reading.low),
    right: scale.x(reading.high),
    runs_off_left: scale.is_off_the_edge(reading.low),
    runs_off_right: scale.is_off_the_edge(reading.high),
    ropes: "{low} to {high}",
    climbers: stand_leavers(night, round, scale, y),
    labels: names.labels.map(label => place(label, y, y - baseline(names, label.line))),
    unnamed: names.unnamed,
  }
}

fn stand_leavers(night: Night, round: Int, scale: Scale, y: F64) -> List<Climber> {
  stand(night, night.leavers(round), scale, y, 14.0)
}

// The names decide each terrace's height, so they're laid out first, on a floor at 0.
fn names_of(night: Night, round: Int, scale: Scale, width: F64) -> Names {
  spots =
    stand_leavers(night, round, scale, 0.0).map(it => Spot { guest: it.guest, x: it.x, y: it.y })
  reading = readings.of(night.ropes(round))
  middle = (scale.x(reading.low) + scale.x(reading.high)) / 2.0
  Names(night.list, spots, Space { left: scale.left + 4.0, middle, right: width - 2.0 })
}

// How far a line of names is above the floor. The top of the highest pile always has a label.
fn baseline(names: Names, line: Int) -> F64 {
  var pile = 0.0
  for label in names.labels { pile = max(pile, -label.spot.y) }
  pile.ceil() + name_rise + line_height * F64(line)
}

fn height_for(names: Names) -> F64 {
  top_line = names.labels.map(label => label.line).max() else return least_height
  baseline(names, top_line + 1) + 3.0
}

// A stem ends under its name, or else beside it like a flagpole.
fn place(label: Label, floor: F64, y: F64) -> PlacedLabel {
  is_over = label.left <= label.spot.x <= label.left + label.width
  PlacedLabel {
    text: label.text,
    left: label.left,
    width: label.width,
    y,
    head: (label.spot.x, floor + label.spot.y - climber_height),
    stem_top: if is_over { y + 4.0 } else { y - 9.0 },
  }
}

// Guests who would hide each other are piled up, as in a dot plot, within the headroom.
fn stand(night: Night, ascending: [Int], scale: Scale, y: F64, headroom: F64) -> List<Climber> {
  claim is_permutation(guests_of(result), ascending)

  xs = ascending.map(guest => scale.x(F64(night.list.guests[guest].value)))
  var last_in_row = List<F64>(), rows = List<Int>()
  for x in xs {
    row = last_in_row.find_where(last => x - last >= climber_width) else last_in_row.size
    if row == last_in_row.size { last_in_row.push(x) } else { last_in_row[row] = x }
    rows.push(row)
  }

  rise = min(15.0, headroom / F64(max(last_in_row.size - 1, 1)))
  var climbers = List.filled_by(xs.size, i => Climber {
    guest: ascending[i],
    x: xs[i],
    y: y - rise * F64(rows[i]),
  })

  // The top of a pile is drawn first, so that it's behind the rest.
  climbers.sort_with((a, b) => a.y < b.y)
  climbers
}
