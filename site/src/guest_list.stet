// A list of named numbers, and how it's read from what someone typed or pasted.
import json { Json }
import unicode
import ./guest_line { Fault, Origin }
import ./numbers { Places, Written }
import ./ropes { Value, max_guests }
import ./survey { Picks }

// A list as it was typed, with one guest on each line. If it has `survey`, the lines are a survey
// sheet instead, whose headings give the titles and units.
pub data Sheet { title: Text = "", unit: Text = "", lines: Text = "", survey: Picks? = none }
pub Sheet is Json

// Two guests may share a name, so each is known by their position in the list.
pub data Guest { name: Text, value: Value }

pub data GuestList { title: Text, unit: Text, places: Places, guests: List<Guest> }
  where 1 <= guests.size <= max_guests

pub data BadLine { number: Int, text: Text, fault: Fault }
pub type Refusal = empty | too_many(count: Int) | bad_lines(List<BadLine>)

data Entry { line_number: Int, line: Text, name: Text, number: Written }

spec fn filled_lines(text: Str) -> Int {
  text.lines().count(line => not unicode.trim(line).is_empty())
}

// Every line that isn't blank becomes a guest, or else the whole sheet is refused. A guest who was
// quietly skipped would move the ropes for everyone.
pub fn read(sheet: Sheet, origin: Origin = :typed) -> GuestList {
  claim if succeeds { result.guests.size == filled_lines(sheet.lines) }

  entries = read_entries(sheet.lines, origin)
  if entries.size > max_guests { fail Refusal.too_many(entries.size) }
  places = entries.map(entry => entry.number.places).max() else fail Refusal.empty

  var guests = List<Guest>()
  for index, entry in entries {
    value = entry.number.in_places(places) else {
      bad = BadLine { number: entry.line_number, text: entry.line, fault: :too_long_for_list }
      fail Refusal.bad_lines([bad])
    }

    guests.push(Guest { name: or_else(entry.name, "Guest {index + 1}"), value })
  }

  GuestList { title: or_else(sheet.title, "Our list"), unit: sheet.unit.trim(), places, guests }
}

pub fn try_read(sheet: Sheet, origin: Origin = :typed) -> GuestList? {
  read(sheet, origin: origin) catch _ { return none }
}

fn or_else(text: Str, fallback: Str) -> Text {
  if text.is_blank() { fallback } else { text.trim() }
}

fn read_entries(lines: Str, origin: Origin) -> List<Entry> {
  claim if succeeds { result.size == filled_lines(lines) }

  var entries = List<Entry>(), bad_lines = List<BadLine>()
  for index, untrimmed in lines.lines() {
    line = unicode.trim(untrimmed)
    if line.is_empty() { continue }
    (name, number) = guest_line.read(untrimmed, origin) catch fault {
      bad_lines.push(BadLine { number: index + 1, text: line, fault })
      continue
    }

    entries.push(Entry { line_number: index + 1, line, name, number })
  }

  if not bad_lines.is_empty() { fail Refusal.bad_lines(bad_lines) }
  entries
}

pub fn GuestList.everyone(self) -> List<Int> {
  claim result == range_list(0, @guests.size)

  List.filled_by(@guests.size, guest => guest)
}

pub fn GuestList.values(self) -> List<Value> { @guests.map(guest => guest.value) }

pub fn GuestList.number(self, value: Value) -> Text { numbers.write(value, @places) }

pub fn GuestList.amount(self, value: Value) -> Text {
  if @unit.is_empty() { @number(value) } else { "{@number(value)} {@unit}" }
}

pub fn GuestList.heading(self) -> Text {
  if @unit.is_empty() { @title } else { "{@title} ({@unit})" }
}

// The same guests and numbers, written with this many decimals, if they all still fit.
pub fn GuestList.in_places(self, places: Places) -> GuestList? {
  claim if places == @places { result == self }
  claim if result is some(list) {
    list.places == places
      and places >= @places
      and list.guests.size == @guests.size
      and every i, guest in list.guests {
        guest.name == @guests[i].name
          and guest.value == @guests[i].value * 10.power(places - @places)
      }
  }

  var guests = List<Guest>()
  for at, guest in @guests {
    invariant guests.size == at and (at == 0 or places >= @places)

    value = try Written { digits: guest.value, places: @places }.in_places(places)
    guests.push(Guest { name: guest.name, value })
  }

  GuestList { title: @title, unit: @unit, places, guests }
}

pub fn GuestList.billionths(self, guest: Int) -> i128 {
  Written { digits: @guests[guest].value, places: @places }.billionths()
}

// The list with one guest's number changed, unless no count of decimals can hold it. It's written
// with the usual decimals if it can be, and otherwise with as few as it needs.
pub fn GuestList.with_number(self, guest: Int, number: Written, usual: Places) -> GuestList? {
  require 0 <= guest < @guests.size

  // That guest has exactly the number that was given, and nothing else changes.
  claim if result is some(list) {
    list.title == @title
      and list.unit == @unit
      and list.guests.size == @guests.size
      and every i in 0..@guests.size {
        list.guests[i].name == @guests[i].name
          and list.billionths(i) == if i == guest { number.billionths() } else { @billionths(i) }
      }
  }

  // It's refused only if there's no way to write it within the limits.
  claim (result is none) == not any places: Places { @can_hold(guest, number, places) }
  claim if @can_hold(guest, number, usual) { result?.places == usual }

  wanted = @everyone().map(i => if i == guest { number.billionths() } else { @billionths(i) })
  if @with_billionths(wanted, usual) is some(list) { return list }
  for places in 0..=numbers.max_places {
    invariant every fewer: Places { fewer >= places or not @can_hold(guest, number, fewer) }

    if @with_billionths(wanted, places) is some(list) { return list }
  }

  none
}

spec fn GuestList.can_hold(self, guest: Int, number: Written, places: Places) -> Bool {
  every i in 0..@guests.size {
    numbers.from_billionths(if i == guest { number.billionths() } else { @billionths(i) }, places)
      is not none
  }
}

fn GuestList.with_billionths(self, wanted: [i128], places: Places) -> GuestList? {
  var guests = List<Guest>()
  for at, guest in @guests {
    guests.push(Guest { name: guest.name, value: try numbers.from_billionths(wanted[at], places) })
  }

  GuestList { title: @title, unit: @unit, places, guests }
}

// This reads back with fewer decimals if a what-if has left every number ending in a zero.
pub fn GuestList.sheet(self) -> Sheet {
  lines = @guests.map(guest => "{guest.name}, {numbers.write_plain(guest.value, @places)}")
  Sheet { title: @title, unit: @unit, lines: lines.join("\n") }
}

// A survey can have names that a typed line can't, such as "Room 4, 12". Such a name is put in
// quotation marks, and if that isn't enough, its marks become spaces.
pub fn GuestList.with_typable_names(self) -> GuestList {
  GuestList { ..self, guests: @guests.map(guest => Guest { ..guest, name: typable(guest.name) }) }
}

fn typable(name: Str) -> Text {
  if reads_back(name) { return name }
  if reads_back("“{name}”") { return "“{name}”" }
  "“{guest_line.with_spaces_for_marks(name)}”"
}

fn reads_back(name: Str) -> Bool {
  (as_read, _) = guest_line.read("{name}, 0", :typed) catch _ { return false }
  as_read == name
}
