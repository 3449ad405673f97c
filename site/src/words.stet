// What the page says about a night.
import ./night { Beat, Night, by_value }
import ./readings
import ./rooms

const most_names = 4

// Names a few guests, as in "Ann, Bo and Cy", and counts any more.
pub fn names(night: Night, guests: [Int]) -> Text {
  var parts = guests.map(guest => set_apart(night.list.guests[guest].name))
  if parts.size > most_names {
    parts.truncate(most_names - 1)
    parts.push("{guests.size - parts.size} others")
  }

  last = parts.pop() else return "Nobody"
  if parts.is_empty() { last } else { "{parts.join(", ")} and {last}" }
}

const quotation_marks: List<(Text, Text)> = [
  ("“", "”"), ("\"", "\""), ("‘", "’"), ("'", "'"), ("«", "»"),
]

// Without quotation marks, "Lee, Cleo" would read as two people.
fn set_apart(name: Str) -> Text {
  if not name.has(',') { return name }
  if quotation_marks.any(((open, close)) => is_between(name, open, close)) { return name }
  "“{name}”"
}

// One pair of marks has to hold the whole name, which isn't so in “Al” Lee, “Bo”.
fn is_between(name: Str, open: Str, close: Str) -> Bool {
  inner = name.strip_prefix(open)?.strip_suffix(close) else return false
  var depth = 0
  for word in inner.replace(",", " ").words() {
    if word.starts_with(open) { depth += 1 }
    if word.ends_with(close) { depth -= 1 }
    if depth < 0 { return false }
  }

  true
}

// Picks the form of a verb that agrees with these guests.
fn verb(guests: [Int], singular: Str, plural: Str) -> Text {
  if guests.size == 1 { singular } else { plural }
}

pub fn heading(beat: Beat) -> Text {
  if beat.phase == :closed {
    "Round {beat.round + 1}: closing time"
  } else {
    "Round {beat.round + 1}"
  }
}

pub fn narration(night: Night, beat: Beat) -> Text {
  leavers = night.leavers(beat.round)
  who = names(night, leavers)
  are = verb(leavers, "is", "are")
  match beat.phase {
    :spotlight if beat.round == 0 => "The ropes stand {rooms.distance(night.evening.policy)}. {who} {are} outside them.{on_the_ropes(night, beat)}"
    :spotlight => {
      (were, look) = (verb(leavers, "was", "were"), verb(leavers, "looks", "look"))
      "The ropes move. {who} {were} fine a moment ago, and now {look} unusual.{on_the_ropes(night, beat)}"
    }
    :door => "{who} {are} shown the door. The ropes will be set again for those who are left."
    :closed => "Nobody is outside the ropes, so the bouncer is done. {verdict(night, beat)}{on_the_ropes(night, beat)}"
  }
}

fn on_the_ropes(night: Night, beat: Beat) -> Text {
  guests = by_value(night.list).filter(guest => night.standing(guest, beat) == :on_rope)
  if guests.is_empty() { return "" }
  if readings.figures(night.ropes(beat.round)).spread.is_zero() {
    spot = night.list.amount(night.list.guests[guests[0]].value)
    return " The {rooms.spread_name(night.rule())} is zero, so only those at exactly {spot} may stay."
  }

  " {names(night, guests)} {verb(guests, "is", "are")} exactly on a rope, and may stay."
}

fn verdict(night: Night, beat: Beat) -> Text {
  inside = night.roll_call(beat).inside
  if inside.size == night.list.guests.size { return "Everyone is perfectly average." }
  "{inside.size} of {night.list.guests.size} {verb(inside, "is", "are")} perfectly average."
}

// The figures that a student would need to check a round's ropes by hand.
pub fn working(night: Night, round: Int) -> List<(Text, Text)> {
  ropes = night.ropes(round)
  (figures, places) = (readings.figures(ropes), night.list.places)
  (low_anchor, high_anchor) =
    (readings.write(figures.low_anchor, places), readings.write(figures.high_anchor, places))
  (low, high) = readings.write_ropes(ropes, places)
  anchors: (Text, Text) = match night.rule() {
    :mean => ("Mean", low_anchor)
    :median => ("Median", low_anchor)
    :quartiles => ("Quartiles", "{low_anchor} and {high_anchor}")
  }

  [
    anchors,
    (rooms.spread_name(night.rule()), readings.write(figures.spread, places)),
    ("Ropes", "{low} to {high}"),
  ]
}
