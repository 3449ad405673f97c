fn cells_of(text: Str) -> List<Text> {
  grid = read(text)
  ([grid.headings] + grid.rows).map(row => row.join("|"))
}

test "the first line that isn't blank has the headings, and says what divides the cells" {
  expect cells_of("\n \t\nName,Height\nAnn\tLee,170") == ["Name|Height", "Ann\tLee|170"]
  expect cells_of("\u{feff}\r\nName\tA,B\r\nLee, Ann\t1,700\r\n") == ["Name|A,B", "Lee, Ann|1,700"]
  expect cells_of("\tHeight\n\t170") == ["|Height", "|170"]
  expect cells_of(",\nAnn,170") == ["|", "Ann|170"]
  expect cells_of("Shoe size\n38\n44.5") == ["Shoe size", "38", "44.5"]
}

test "a quoted cell holds dividers, doubled quotes and line breaks" {
  expect cells_of("A,B\n\"Lee, \"\"Cleo\"\"\",\"one\r\ntwo\n\nthree\"")
    == ["A|B", "Lee, \"Cleo\"|one two  three"]
  expect cells_of("\"Height\n(cm)\",B\n1, \" 1,700 \" ") == ["Height (cm)|B", "1|1,700"]
  expect cells_of("A\tB\tC\n\t\"x\ty\"\t") == ["A|B|C", "|x\ty|"]
}

test "a quote that doesn't begin its cell is only a character" {
  expect cells_of("A,B\nAnn \"Z\" Lee,5'10\"\nBo,6'\"\"")
    == ["A|B", "Ann \"Z\" Lee|5'10\"", "Bo|6'\"\""]
}

test "empty rows are ignored, and a short row ends in empty cells" {
  expect cells_of("A,B,C\n,,\n\n , ,,,,\n\"\"\nIvo\n") == ["A|B|C", "Ivo||"]
}

test "a bad row refuses the sheet, by the line where it starts" {
  expect read("Name,Height\nLee, Ann,170") fails Refusal.extra_cells(2, 3, 2)
  expect read("Name,Height\nAnn,170,") fails Refusal.extra_cells(2, 3, 2)
  expect read("Name,Height\n\"Ann,170") fails Refusal.bad_quote(2)
  expect read("Name,Height\n\"Ann,170\nBo,180\n\"Cy\",190") fails Refusal.bad_quote(2)
  expect read("Name,Height\n\"Ann\" Lee,170") fails Refusal.bad_quote(2)
  expect read("\n\nA,B\n\"x\ny\",1\n\n\"x\ny\",1,2") fails Refusal.extra_cells(7, 3, 2)
  expect read("\n\nA,B\n\"x\ny\",1\n\n\"x\ny\",\"1\n") fails Refusal.bad_quote(7)
  expect read("\n\"Name,Height\nAnn,170") fails Refusal.bad_quote(2)
}

test "an opening quote that stands alone refuses the sheet, by the line where its row starts" {
  expect read("A,B\n1,\"") fails Refusal.lone_quote(2)
  expect read("A,B\n\",5'10\" tall") fails Refusal.lone_quote(2)
  expect read("A,B\n\"x\ny\", \" \n1,\"") fails Refusal.lone_quote(2)
  expect read("\nA\t\"\t\"\n1") fails Refusal.lone_quote(2)
  expect cells_of("A\tB\n\",\"\t1") == ["A|B", ",|1"]
}

test "a quote that follows a byte-order mark opens the first heading" {
  marks = "\u{feff}".repeat(each(1, 3))
  expect read("{marks}\",\"\n1") fails Refusal.lone_quote(1)
  expect cells_of("{marks}\"A,\",B\n1,2") == ["A,|B", "1|2"]
}

test "of two bad rows, the first is named" {
  expect read("A,B\n1,2,3\n\"4") fails Refusal.extra_cells(2, 3, 2)
}

test "a sheet has 1 to 200 rows and up to 30 columns" {
  expect read(" \n\t\n") fails Refusal.empty
  expect read("Name,Height\n,\n") fails Refusal.no_rows
  expect read("A\n" + "1\n\n".repeat(200)).rows.size == 200
  expect read("A\n" + "1\n".repeat(201)) fails Refusal.too_many_rows(201)
  expect read("A,".repeat(29) + "A\n1").headings.size == 30
  expect read("A,".repeat(30) + "A\n1") fails Refusal.too_many_columns(31)
}

// README.md's rules for a sheet's cells and ditto marks, a character at a time. It gives the rows,
// or the line that's refused.
fn model_rows(text: Str, divider: u8) -> (List<Text>, Int?) {
  var rows = List<Text>(), row = List<Text>(), at = 0
  var line = 2
  while at < text.size or not row.is_empty() {
    var cell = List<u8>()
    while at < text.size and text[at] is ' ' | '\t' and text[at] != divider { at += 1 }
    is_quoted = text.bytes.get(at) == '"'
    if is_quoted {
      at += 1
      var next = at
      while next < text.size and text[next] is ' ' | '\t' and text[next] != divider { next += 1 }
      if next == text.size or text[next] == divider or text[next] == '\n' { return ([], line) }
      while text.bytes.get(at) != '"' or text.bytes.get(at + 1) == '"' {
        byte = text.bytes.get(at) else return ([], line)
        cell.push(if byte == '\n' { ' ' } else { byte })
        at += if byte == '"' { 2 } else { 1 }
      }

      at += 1
    }

    while at < text.size and text[at] != divider and text[at] != '\n' {
      if is_quoted and text[at] is not ' ' | '\t' { return ([], line) }
      cell.push(text[at])
      at += 1
    }

    row.push(cell.trim().utf8_lossy())
    at += 1
    if text.bytes.get(at - 1) == divider { continue }
    if row.any(it => it != "") {
      if row.size > 2 { return ([], line) }
      rows.push(if row.size == 1 { "{row[0]}|" } else { row.join("|") })
    }

    row = []
    line = 2 + text.bytes[..min(at, text.size)].count(byte => byte == '\n')
  }

  (rows, none)
}

fn rows_or_line(text: Str) -> (List<Text>, Int?) {
  cells = cells_of(text) catch refusal {
    return match refusal {
      :extra_cells(line, _, _) | :bad_quote(line) | :lone_quote(line) => ([], line)
      else => ([], none)
    }
  }

  (cells[1..], none)
}

test "every text of six characters is read as the rules say" {
  set_time_limit(120s)
  divider: u8 = each(',', '\t')
  characters = ["x", " ", ",", "\t", "\"", "\n"]
  for code in 0..6.pow(6) {
    text = List.filled_by(6, place => Text(characters[code / 6.pow(place) % 6])).join("")
    expect (text, rows_or_line("A{Char(divider)}B\n{text}")) == (text, model_rows(text, divider))
  }
}

// What someone might put in a cell. A bar stands for the sheet's divider.
table Entry      | written: Str      | is_ditto: Bool {
  word           | "York"            | false
  nothing        | ""                | false
  inches         | "5'10\""          | false
  empty_quotes   | "\"\""            | false
  quoted_space   | "\" \""           | false
  quoted_quote   | "\"\"\"|\"\"|\""  | false
  ends_divided   | " \"Lee|\" "      | false
  ends_broken    | "\"Two\n\""       | false
  three_lines    | "\"A|\n\"\"\n|\"" | false
  ditto          | "\""              | true
  spaced_ditto   | "  \"  "          | true
  no_break_ditto | "\"\u{a0}"        | true
}

type People = List<(Entry, Entry)> where 1 <= it.size <= 6

test "nobody vanishes: a sheet has everyone's row, or else names the first with a ditto mark" (
  people: People,
  has_tabs: Bool,
  has_crlf: Bool,
) {
  var text = "Name|Town|Class", first_ditto: Int? = none
  for i, (town, class) in people {
    if first_ditto is none and (town.is_ditto or class.is_ditto) {
      first_ditto = text.split('\n').list().size + 1
    }

    text.add("\nP{i}|{town.written}|{class.written}")
  }

  divided = text.replace("|", if has_tabs { "\t" } else { "," })
  (rows, line) = rows_or_line(if has_crlf { divided.replace("\n", "\r\n") } else { divided })
  expect line == first_ditto
  if line is none {
    expect rows.map(row => Text(row.cut('|').0)) == List.filled_by(people.size, i => "P{i}")
  }
}
