// A survey sheet's cells, as they're read from pasted text.
import csv
import unicode
import ./ropes { max_guests }

pub const max_columns = 30

pub data Grid { headings: List<Text>, rows: List<List<Text>> }
  where 1 <= headings.size <= max_columns
    and 1 <= rows.size <= max_guests
    and rows.all(row => row.size == headings.size)

// A line is the one on which its row starts, counted from 1.
pub type Refusal =
  | empty
  | no_rows
  | too_many_rows(count: Int)
  | too_many_columns(count: Int)
  | extra_cells(line: Int, cells: Int, headings: Int)
  | bad_quote(line: Int)
  | lone_quote(line: Int)

pub fn read(text: Str) -> Grid {
  unix_text = without_byte_order_marks(text).replace("\r\n", "\n").replace("\r", "\n")
  lines = unix_text.lines()
  first = lines.find_where(line => not unicode.trim(line).is_empty()) else fail Refusal.empty
  divider: csv.Separator = if lines[first].has('\t') { '\t' } else { ',' }
  var reader = csv.line_reader_with(csv.Options {
    separator: divider,
    // The quote in 5'10" doesn't begin its cell, so it's only a character.
    leniency: csv.Leniency { quotes: :allow_bare, trim_around_quotes: true },
    skip_lines: first,
    max_row_bytes: text.size + 1,
  })

  var headings = List<Text>(), rows = List<List<Text>>()
  for line in lines {
    starts_in_quotes = reader.is_mid_row()
    outcome = reader.add_line("{line}\n")

    // Only once it has the line does the reader know where that line's row starts.
    if has_lone_quote(line, divider, starts_in_quotes) { fail Refusal.lone_quote(reader.line) }
    cells = match outcome {
      :row => reader.row.map(cell => tidy(cell))
      :need_input => continue
      :invalid(_) => fail Refusal.bad_quote(reader.line)
    }

    if headings.is_empty() {
      if cells.size > max_columns { fail Refusal.too_many_columns(cells.size) }
      headings = cells
    } else if cells.any(cell => not cell.is_empty()) {
      missing = headings.size - cells.size
      if missing < 0 {
        fail Refusal.extra_cells(reader.line, cells.size, headings.size)
      }

      rows.push(cells + List<Text>.filled(missing, ""))
    }
  }

  if reader.is_mid_row() { fail Refusal.bad_quote(reader.line) }
  if rows.is_empty() { fail Refusal.no_rows }
  if rows.size > max_guests { fail Refusal.too_many_rows(rows.size) }
  Grid { headings, rows }
}

// The reader would drop a mark itself, and then see an opening quote that `has_lone_quote` doesn't.
fn without_byte_order_marks(text: Str) -> Str {
  var rest = text
  while rest.strip_prefix("\u{feff}") is some(shorter) { rest = shorter }
  rest
}

const padding = ascii_set(" \t")

// Whether an opening quote has only spaces between it and the next divider, or the line's end. It's
// likely to be a ditto mark, and its cell would swallow every row up to the next one.
fn has_lone_quote(line: Str, divider: u8, starts_in_quotes: Bool) -> Bool {
  var is_in_quotes = starts_in_quotes
  for piece in line.split(divider) {
    if not is_in_quotes {
      after_quote = piece.trim_start_chars(padding).strip_prefix("\"") else continue
      if unicode.trim(after_quote).is_empty() { return true }
    }

    if piece.bytes.count(byte => byte == '"') % 2 == 1 { is_in_quotes = not is_in_quotes }
  }

  false
}

fn tidy(cell: Str) -> Text { unicode.trim(cell.replace("\n", " ")) }
