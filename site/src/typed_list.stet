// A list as it's typed or pasted, and how that's read into guests.
import json { Json }
import unicode
import ./guest_line { Fault, Origin }
import ./guest_list { Guest, GuestList }
import ./numbers { Written }
import ./ropes { max_guests }

// There's one guest on each line.
pub data TypedList { title: Text = "", unit: Text = "", lines: Text = "" }
pub TypedList is Json

pub data BadLine { number: Int, text: Text, fault: Fault }
pub type Refusal = empty | too_many(count: Int) | bad_lines(List<BadLine>)

data Entry { line_number: Int, line: Text, name: Text, number: Written }

spec fn filled_lines(text: Str) -> Int {
  text.lines().count(line => not unicode.trim(line).is_empty())
}

// Every line that isn't blank becomes a guest, or else the whole list is refused. A guest who was
// quietly skipped would move the ropes for everyone.
pub fn read(typed: TypedList, origin: Origin = :typed) -> GuestList {
  claim if succeeds { result.guests.size == filled_lines(typed.lines) }

  entries = read_entries(typed.lines, origin)
  if entries.size > max_guests { fail Refusal.too_many(entries.size) }
  places = entries.map(entry => entry.number.places).max() else fail Refusal.empty

  var guests = List<Guest>()
  for index, entry in entries {
    value = entry.number.in_places(places) else {
      bad = BadLine { number: entry.line_number, text: entry.line, fault: :too_long_for_list }
      fail Refusal.bad_lines([bad])
    }

    guests.push(Guest { name: or_else(entry.name, "Guest {index + 1}"), value })
  }

  GuestList { title: or_else(typed.title, "Our list"), unit: typed.unit.trim(), places, guests }
}

pub fn try_read(typed: TypedList, origin: Origin = :typed) -> GuestList? {
  read(typed, origin: origin) catch _ { return none }
}

fn or_else(text: Str, fallback: Str) -> Text {
  if text.is_blank() { fallback } else { text.trim() }
}

fn read_entries(lines: Str, origin: Origin) -> List<Entry> {
  claim if succeeds { result.size == filled_lines(lines) }

  var entries = List<Entry>(), bad_lines = List<BadLine>()
  for index, untrimmed in lines.lines() {
    line = unicode.trim(untrimmed)
    if line.is_empty() { continue }
    (name, number) = guest_line.read(untrimmed, origin) catch fault {
      bad_lines.push(BadLine { number: index + 1, text: line, fault })
      continue
    }

    entries.push(Entry { line_number: index + 1, line, name, number })
  }

  if not bad_lines.is_empty() { fail Refusal.bad_lines(bad_lines) }
  entries
}
