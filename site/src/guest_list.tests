fn guests_in(lines: Str) -> List<(Text, Int)> {
  read(Sheet { lines }).guests.map(guest => (guest.name, Int(guest.value)))
}

fn faults_in(lines: Str) -> List<(Int, Fault)> {
  _ = read(Sheet { lines }) catch refusal {
    if refusal is :bad_lines(bad) { return bad.map(line => (line.number, line.fault)) }
  }

  []
}

test "a name and its number can be parted in any usual way" {
  gap = each(" ", ",", ", ", "\t", ": ", ";", " = ")
  expect guests_in("Zoë O'Neil{gap}-12") == [("Zoë O'Neil", -12)]
}

test "names may hold digits and commas, repeat, or be left out" {
  expect guests_in("Flat 2, 30\r\n\r\n2019\t1,200\nLee, Ann, 5\nSam 1\nSam 1\n 7 ")
    == [("Flat 2", 30), ("2019", 1200), ("Lee, Ann", 5), ("Sam", 1), ("Sam", 1), ("Guest 6", 7)]
}

test "all values are counted in the finest decimal place" {
  list = read(Sheet { unit: " m ", lines: "Ann 1.5\nBo 2\nCy 1.75" })
  expect list.values() == [150, 200, 175]
  expect list.amount(150) == "1.50 m"
}

test "each line that could be misread is reported by its number" {
  expect faults_in("Name\tHeight\nAnn 170\n\nBo 1:30\nPlayer 1,172\nCy, 170, 65\n12 15 18") == [
    (1, Fault.misread(:not_a_number)),
    (4, Fault.misread(:not_a_number)),
    (5, Fault.misread(:unclear_comma)),
    (6, Fault.several_numbers),
    (7, Fault.several_numbers),
  ]
}

expect faults_in("Ann 0.001\nBo 5000000000") == [(2, Fault.too_long_for_list)]

test "a list has from 1 to 200 guests" {
  expect guests_in(" \n") fails Refusal.empty
  expect guests_in("1\n".repeat(200)).size == 200
  expect guests_in("1\n".repeat(201)) fails Refusal.too_many(201)
}

test "any text is either read whole or refused" (lines: Text) {
  guests = guests_in(lines) catch _ { return }
  expect guests.size == lines.lines().count(line => not unicode.trim(line).is_empty())
}

test "a list's own sheet reads back the same" {
  list = read(Sheet { title: "Odd", lines: "Flat 2, -30\n2019\t1,200.5\nLee, Ann, 5\n7" })
  expect read(list.sheet()) == list
}
