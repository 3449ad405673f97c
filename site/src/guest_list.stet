// A list of named numbers, and how it's read from what someone typed or pasted.
import json { Json }
import unicode
import ./numbers { Misread, Places, Written }
import ./ropes { Value, max_guests }
import ./survey { Picks }

// A list as it was typed, with one guest on each line. If it has `survey`, the lines are a survey
// sheet instead, whose headings give the titles and units.
pub data Sheet { title: Text = "", unit: Text = "", lines: Text = "", survey: Picks? = none }
pub Sheet is Json

// Two guests may share a name, so each is known by their position in the list.
pub data Guest { name: Text, value: Value }

pub data GuestList { title: Text, unit: Text, places: Places, guests: List<Guest> }
  where 1 <= guests.size <= max_guests

// A link's lines were written by the page, so its names are already settled. They may be ones that
// an earlier version took, and that would now be doubted if they were typed.
pub type Origin = typed | link

pub type Fault =
  | misread(Misread)
  | several_numbers
  | number_not_set_off
  | loose_minus
  | empty_cell
  | too_long_for_list

pub data BadLine { number: Int, text: Text, fault: Fault }
pub type Refusal = empty | too_many(count: Int) | bad_lines(List<BadLine>)

data Entry { line_number: Int, line: Text, name: Text, number: Written }

spec fn filled_lines(text: Str) -> Int {
  text.lines().count(line => not unicode.trim(line).is_empty())
}

// Every line that isn't blank becomes a guest, or else the whole sheet is refused. A guest who was
// quietly skipped would move the ropes for everyone.
pub fn read(sheet: Sheet, origin: Origin = :typed) -> GuestList {
  claim if succeeds { result.guests.size == filled_lines(sheet.lines) }

  entries = read_entries(sheet.lines, origin)
  if entries.size > max_guests { fail Refusal.too_many(entries.size) }
  places = entries.map(entry => entry.number.places).max() else fail Refusal.empty

  var guests = List<Guest>()
  for index, entry in entries {
    value = entry.number.in_places(places) else {
      bad = BadLine { number: entry.line_number, text: entry.line, fault: :too_long_for_list }
      fail Refusal.bad_lines([bad])
    }

    guests.push(Guest { name: or_else(entry.name, "Guest {index + 1}"), value })
  }

  GuestList { title: or_else(sheet.title, "Our list"), unit: sheet.unit.trim(), places, guests }
}

pub fn try_read(sheet: Sheet, origin: Origin = :typed) -> GuestList? {
  read(sheet, origin: origin) catch _ { return none }
}

fn or_else(text: Str, fallback: Str) -> Text {
  if text.is_blank() { fallback } else { text.trim() }
}

fn read_entries(lines: Str, origin: Origin) -> List<Entry> {
  claim if succeeds { result.size == filled_lines(lines) }

  var entries = List<Entry>(), bad_lines = List<BadLine>()
  for index, untrimmed in lines.lines() {
    line = unicode.trim(untrimmed)
    if line.is_empty() { continue }
    (name, number) = read_line(untrimmed, origin) catch fault {
      bad_lines.push(BadLine { number: index + 1, text: line, fault })
      continue
    }

    entries.push(Entry { line_number: index + 1, line, name, number })
  }

  if not bad_lines.is_empty() { fail Refusal.bad_lines(bad_lines) }
  entries
}

const marks = ascii_set("\t,;:=")
const separators = ascii_set(" \t,;:=")

// A name loses all of these from its end at once. If trimming it later laid bare a comma, the name
// would be shorter each time that its list was written out and read again.
const trailers = ascii_set(" \t,;:=\r\u{c}")

fn read_line(untrimmed: Str, origin: Origin) -> (Text, Written) {
  line = unicode.trim(untrimmed)
  var number_start = line.size
  while number_start > 0 and not separates(line, number_start - 1) { number_start -= 1 }
  var name_end = number_start
  while name_end > 0 and trailers.has(line[name_end - 1]) { name_end -= 1 }
  (gap, last) = (line[name_end..number_start], line[number_start..])
  name = if origin == :typed { without_dash(line[..name_end], gap) } else { line[..name_end] }

  number = numbers.read(last) catch misread { fail Fault.misread(misread) }

  // "Player 1,172" could be Player 1 with 172, or Player with 1172.
  if last.has(',') and gap is "" | " " | "," { fail Fault.misread(:unclear_comma) }
  if holds_a_number(name) { fail Fault.several_numbers }
  check_last_cell(untrimmed)
  if origin == :typed { check_name(name, gap) }
  (Text(name), number)
}

// The hyphen in "Ann - 170" is only a dash. It needs a space on each side, and no mark before it.
fn without_dash(name: Str, gap: Str) -> Str {
  before = name.strip_suffix(" -") else return name
  kept = before.trim_end_chars(trailers)
  if gap.starts_with(" ") and not has_mark(before[kept.size..]) { kept } else { name }
}

fn has_mark(gap: Str) -> Bool { gap.bytes.any(byte => marks.has(byte)) }

// What comes before the last word may be part of the number, or another column, or another guest.
fn check_name(name: Str, gap: Str) {
  cells = cells_of(name)
  if cells.size > 1 and cells.any(cell => is_meant_as_number(cell)) { fail Fault.several_numbers }
  if has_mark(gap) { return }
  if name is "-" | "−" { fail Fault.loose_minus }
  if cells.any(cell => unicode.words(cell).any(word => is_numeric(word))) {
    fail Fault.number_not_set_off
  }
}

fn cells_of(name: Str) -> List<Str> {
  var cells = List<Str>(), start = 0
  for at in 0..=name.size {
    if at == name.size or (marks.has(name[at]) and separates(name, at)) {
      cells.push(unicode.trim(name[start..at]))
      start = at + 1
    }
  }

  cells
}

// A column of 1,75 is a number too, though it isn't one that could be read.
fn is_meant_as_number(cell: Str) -> Bool {
  _ = numbers.read(cell) catch misread { return misread != :not_a_number }
  true
}

// 5, 5ft and #3 are numeric, and R2D2 isn't.
fn is_numeric(word: Str) -> Bool {
  (before_letters, _) = unicode.split_prefix_where(word, char => not unicode.is_letter(char))
  before_letters.char_list().any(char => unicode.is_digit(char))
}

// In a row that has cells, the last word needn't be the guest's number. It may be the end of a name
// whose own cell is empty, or the end of something longer.
fn check_last_cell(row: Str) {
  cells = row.split('\t').list().map(cell => unicode.trim(cell))
  last = cells.find_last_where(cell => not cell.is_empty()) else panic("the row has a number")
  cell = cells[last]
  if last < cells.size - 1 and (last == 0 or not numbers.is_number(cell)) { fail Fault.empty_cell }

  // Punctuation begins a cell too, as in "Ann, 1 h 30".
  var start = cell.size
  while start > 0 and (cell[start - 1] == ' ' or not separates(cell, start - 1)) { start -= 1 }
  if last == 0 and start == 0 { return }

  (earlier_words, some(_)) = cell[start..].trim().cut_last(' ') else return
  if earlier_words.bytes.any(byte => byte.is_digit()) { fail Fault.number_not_set_off }
  if ["-", "−"].any(minus => earlier_words.starts_with(minus)) { fail Fault.loose_minus }
}

// A comma or a colon between two digits is taken as part of the number, so that 1:30 is refused
// and isn't read as 30.
fn separates(line: Str, at: Int) -> Bool {
  is_between_digits = 0 < at < line.size - 1 and line[at - 1].is_digit() and line[at + 1].is_digit()
  separators.has(line[at]) and not (is_between_digits and line[at] is ',' | ':')
}

// A name may be a year or end in a digit, but a further column or a row of numbers is a mistake.
fn holds_a_number(name: Str) -> Bool {
  columns = name.replace("\t", ",").replace(";", ",")
  if columns.cut_last(',') is (_, some(last)) { return numbers.is_number(last.trim()) }
  name.has(' ') and name.split(' ').all(word => numbers.is_number(word))
}

pub fn GuestList.everyone(self) -> List<Int> {
  claim result == range_list(0, @guests.size)

  List.filled_by(@guests.size, guest => guest)
}

pub fn GuestList.values(self) -> List<Value> { @guests.map(guest => guest.value) }

pub fn GuestList.number(self, value: Value) -> Text { numbers.write(value, @places) }

pub fn GuestList.amount(self, value: Value) -> Text {
  if @unit.is_empty() { @number(value) } else { "{@number(value)} {@unit}" }
}

pub fn GuestList.heading(self) -> Text {
  if @unit.is_empty() { @title } else { "{@title} ({@unit})" }
}

// The same guests and numbers, written with this many decimals, if they all still fit.
pub fn GuestList.in_places(self, places: Places) -> GuestList? {
  claim if places == @places { result == self }
  claim if result is some(list) {
    list.places == places
      and places >= @places
      and list.guests.size == @guests.size
      and every i, guest in list.guests {
        guest.name == @guests[i].name
          and guest.value == @guests[i].value * 10.power(places - @places)
      }
  }

  var guests = List<Guest>()
  for at, guest in @guests {
    invariant guests.size == at and (at == 0 or places >= @places)

    value = try Written { digits: guest.value, places: @places }.in_places(places)
    guests.push(Guest { name: guest.name, value })
  }

  GuestList { title: @title, unit: @unit, places, guests }
}

pub fn GuestList.billionths(self, guest: Int) -> i128 {
  Written { digits: @guests[guest].value, places: @places }.billionths()
}

// The list with one guest's number changed, unless no count of decimals can hold it. It's written
// with the usual decimals if it can be, and otherwise with as few as it needs.
pub fn GuestList.with_number(self, guest: Int, number: Written, usual: Places) -> GuestList? {
  require 0 <= guest < @guests.size

  // That guest has exactly the number that was given, and nothing else changes.
  claim if result is some(list) {
    list.title == @title
      and list.unit == @unit
      and list.guests.size == @guests.size
      and every i in 0..@guests.size {
        list.guests[i].name == @guests[i].name
          and list.billionths(i) == if i == guest { number.billionths() } else { @billionths(i) }
      }
  }

  // It's refused only if there's no way to write it within the limits.
  claim (result is none) == not any places: Places { @can_hold(guest, number, places) }
  claim if @can_hold(guest, number, usual) { result?.places == usual }

  wanted = @everyone().map(i => if i == guest { number.billionths() } else { @billionths(i) })
  if @with_billionths(wanted, usual) is some(list) { return list }
  for places in 0..=numbers.max_places {
    invariant every fewer: Places { fewer >= places or not @can_hold(guest, number, fewer) }

    if @with_billionths(wanted, places) is some(list) { return list }
  }

  none
}

spec fn GuestList.can_hold(self, guest: Int, number: Written, places: Places) -> Bool {
  every i in 0..@guests.size {
    numbers.from_billionths(if i == guest { number.billionths() } else { @billionths(i) }, places)
      is not none
  }
}

fn GuestList.with_billionths(self, wanted: [i128], places: Places) -> GuestList? {
  var guests = List<Guest>()
  for at, guest in @guests {
    guests.push(Guest { name: guest.name, value: try numbers.from_billionths(wanted[at], places) })
  }

  GuestList { title: @title, unit: @unit, places, guests }
}

// This reads back with fewer decimals if a what-if has left every number ending in a zero.
pub fn GuestList.sheet(self) -> Sheet {
  lines = @guests.map(guest => "{guest.name}, {numbers.write_plain(guest.value, @places)}")
  Sheet { title: @title, unit: @unit, lines: lines.join("\n") }
}

// A survey can have names that a typed line can't, such as "Room 4, 12". Such a name is put in
// quotation marks, and if that isn't enough, its marks become spaces.
pub fn GuestList.with_typable_names(self) -> GuestList {
  GuestList { ..self, guests: @guests.map(guest => Guest { ..guest, name: typable(guest.name) }) }
}

fn typable(name: Str) -> Text {
  if reads_back(name) { return name }
  if reads_back("“{name}”") { return "“{name}”" }
  "“{cells_of(name).join(" ")}”"
}

fn reads_back(name: Str) -> Bool {
  (as_read, _) = read_line("{name}, 0", :typed) catch _ { return false }
  as_read == name
}
