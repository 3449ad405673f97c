// A survey sheet's cells, as they're read from pasted text.
import csv
import unicode
import ./ropes { max_guests }

pub const max_columns = 30

pub data Grid { headings: List<Text>, rows: List<List<Text>> }
  where 1 <= headings.size <= max_columns
    and 1 <= rows.size <= max_guests
    and rows.all(row => row.size == headings.size)

// A line is the one on which its row starts, counted from 1.
pub type Refusal =
  | empty
  | no_rows
  | too_many_rows(count: Int)
  | too_many_columns(count: Int)
  | extra_cells(line: Int, cells: Int, headings: Int)
  | bad_quote(line: Int)

pub fn read(text: Str) -> Grid {
  unix_text = text.replace("\r\n", "\n").replace("\r", "\n")
  lines = unix_text.lines()
  first = lines.find_where(line => not unicode.trim(line).is_empty()) else fail Refusal.empty
  var reader = csv.line_reader_with(csv.Options {
    separator: if lines[first].has('\t') { '\t' } else { ',' },
    // The quote in 5'10" doesn't begin its cell, so it's only a character.
    leniency: csv.Leniency { quotes: :allow_bare, trim_around_quotes: true },
    skip_lines: first,
    max_row_bytes: text.size + 1,
  })

  var headings = List<Text>(), rows = List<List<Text>>()
  for line in lines {
    cells = match reader.add_line("{line}\n") {
      :row => reader.row.map(cell => tidy(cell))
      :need_input => continue
      :invalid(_) => fail Refusal.bad_quote(reader.line)
    }

    if headings.is_empty() {
      if cells.size > max_columns { fail Refusal.too_many_columns(cells.size) }
      headings = cells
    } else if cells.any(cell => not cell.is_empty()) {
      missing = headings.size - cells.size
      if missing < 0 {
        fail Refusal.extra_cells(reader.line, cells.size, headings.size)
      }

      rows.push(cells + List<Text>.filled(missing, ""))
    }
  }

  if reader.is_mid_row() { fail Refusal.bad_quote(reader.line) }
  if rows.is_empty() { fail Refusal.no_rows }
  if rows.size > max_guests { fail Refusal.too_many_rows(rows.size) }
  Grid { headings, rows }
}

fn tidy(cell: Str) -> Text { unicode.trim(cell.replace("\n", " ")) }
