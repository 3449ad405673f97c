// Generated lists, as a class could come by them: typed into the editor, and then played with.
import unicode
import ./grid
import ./guest_line { Origin }
import ./guest_list { GuestList }
import ./numbers { Places }
import ./ropes { Value }
import ./survey { Picks, Survey }
import ./typed_list { TypedList }

// Random text seldom has the characters that part a name from its number, so names are made of
// these.
pub table Piece   | text: Str {
  letter          | "A"
  accent          | "ë"
  emoji           | "🕺"
  digit           | "7"
  thousand        | "1,200"
  space           | " "
  tab             | "\t"
  comma           | ","
  semicolon       | ";"
  colon           | ":"
  equals          | "="
  point           | "."
  minus           | "-"
  dash            | " - "
  dollar          | "$"
  quote           | "\""
  backslash       | "\\"
  form_feed       | "\u{c}"
  vertical_tab    | "\u{b}"
  carriage_return | "\r"
  no_break_space  | "\u{a0}"
  byte_order_mark | "\u{feff}"
}

pub type Words = List<Piece> where it.size <= 5
pub data Line { name: Words, digits: Value, places: Places }
pub data Typed { title: Words, unit: Words, lines: List<Line> }
pub data WhatIf { guest: u8, value: Value }

fn spell(words: Words) -> Text { words.map(piece => Text(piece.text)).join("") }

// The list that's left once each line that's refused has been taken out.
pub fn Typed.list(self, origin: Origin = :typed) -> GuestList {
  var typed = TypedList { title: spell(@title), unit: spell(@unit) }
  for line in @lines {
    text = "{spell(line.name)} {numbers.write_plain(line.digits, line.places)}\n"
    longer = TypedList { ..typed, lines: typed.lines + text }
    if typed_list.try_read(longer, origin: origin) is not none { typed = longer }
  }

  if typed.lines.is_empty() { typed.lines = "0" }
  typed_list.read(typed, origin: origin)
}

pub data Surveyed { title: Words, unit: Words, rows: List<(Words, i16)> } where 1 <= rows.size <= 8

// The list of a survey's one question. A cell can hold any name, so nothing is refused.
pub fn Surveyed.list(self) -> GuestList {
  heading = quoted("{spell(@title)}({spell(@unit)})")
  rows = @rows.map(((name, number)) => "{quoted(spell(name))}\t{number}")
  cells = grid.read("Name\t{heading}\n" + rows.join("\n"))
  Survey(cells, Picks {}).questions()[0].list
}

// A quoted cell can't begin with a divider or a line break, and the reader would trim those anyway.
fn quoted(cell: Str) -> Text { "\"" + unicode.trim(cell).replace("\"", "\"\"") + "\"" }

pub fn after(take list: GuestList, what_ifs: [WhatIf]) -> GuestList {
  for what_if in what_ifs {
    list.guests[Int(what_if.guest) % list.guests.size].value = what_if.value
  }

  list
}
