import ./guest_list { Guest }
import ./numbers { Places }
import ./ropes { Value }
import ./typed_list { TypedList, faults_in, guests_in }

test "a name and its number can be parted in any usual way" {
  gap = each(" ", ",", ", ", "\t", ": ", ";", " = ")
  expect guests_in("Zoë O'Neil{gap}-12") == [("Zoë O'Neil", -12)]
}

test "names may hold digits and commas, repeat, or be left out" {
  expect guests_in("Flat 2, 30\r\n\r\n2019\t1,200\nLee, Ann, 5\nSam 1\nSam 1\n 7 ")
    == [("Flat 2", 30), ("2019", 1200), ("Lee, Ann", 5), ("Sam", 1), ("Sam", 1), ("Guest 6", 7)]
}

test "each line that could be misread is reported by its number" {
  expect faults_in("Name\tHeight\nAnn 170\n\nBo 1:30\nPlayer 1,172\nCy, 170, 65\n12 15 18") == [
    (1, Fault.misread(:not_a_number)),
    (4, Fault.misread(:not_a_number)),
    (5, Fault.misread(:unclear_comma)),
    (6, Fault.several_numbers),
    (7, Fault.several_numbers),
  ]
}

fn lines_refused(lines: Str) -> List<Int> { faults_in(lines).map(((number, _)) => number) }

test "a row whose cell is empty doesn't take its number from the name" {
  expect lines_refused("Student 6\t172\nStudent 7\t\n2019\t\nStudent 8\t165") == [2, 3]
}

test "a cell isn't read as just its last word" {
  expect lines_refused("Ann\t5' 10\nBo, 1 h 30\nCy: 1 200\nDi\t- 5") == [1, 2, 3, 4]
}

test "a line that could mean two things is refused by its number" {
  doubtful = each(
    "Ann 5 ft 10",
    "Ann 5ft 10",
    "Ann 1 200",
    "Ann 1 h 30",
    "Ann 10 - 15",
    "Flat 2 30",
    "2019 30",
    "Ann 170, Bo 180, Cy 165",
    "Ann, 170, F, 65",
    "Ann\t170\tF\t65",
    "Ann: 170, Bo: 180",
    "- 5",
  )
  expect lines_refused("Zed 1\n\n{doubtful}\nYara 2") == [3]
}

test "a line that can mean only one thing is read as that" {
  (line, name, number) = each(
    ("Flat 2, 30", "Flat 2", 30),
    ("Flat 2: 30", "Flat 2", 30),
    ("Flat 2\t30", "Flat 2", 30),
    ("2019, 30", "2019", 30),
    ("Lee, Flat 2, 30", "Lee, Flat 2", 30),
    ("Lee, Ann, 170", "Lee, Ann", 170),
    ("R2D2 96", "R2D2", 96),
    ("Ann - 170", "Ann", 170),
    ("Ann -5", "Ann", -5),
    ("Student 7", "Student", 7),
  )
  expect guests_in(line) == [(name, number)]
}

test "a line that breaks no rule is read, even if something else was meant" {
  (line, name, number) = each(
    ("Name\tQuiz 1", "Name\tQuiz", 1),
    ("Ann 170, Bo: 180", "Ann 170, Bo", 180),
    ("Cy − 5", "Cy −", 5),
    ("Ann -$ 5", "Ann -$", 5),
    ("Di\t170 cm\t65", "Di\t170 cm", 65),
    ("Ann, 5 ft, 10", "Ann, 5 ft", 10),
  )
  expect guests_in(line) == [(name, number)]
}

// The fault in a line if it's typed, and if it's in a link.
fn faults_by_origin(line: Str) -> (Fault?, Fault?) {
  (fault_in(line, :typed), fault_in(line, :link))
}

fn fault_in(line: Str, origin: Origin) -> Fault? {
  _ = read(line, origin) catch fault { return fault }
  none
}

test faults_by_origin {
  "Ann 1,200"      => (Fault.misread(:unclear_comma), Fault.misread(:unclear_comma))
  "Ann, 170, 65"   => (Fault.several_numbers, Fault.several_numbers)
  "Room 4,12, 160" => (Fault.several_numbers, Fault.several_numbers)
  "12 15, 18"      => (Fault.several_numbers, Fault.several_numbers)
  "Student 7\t"    => (Fault.empty_cell, Fault.empty_cell)
  "Lee, R2D2 96"   => (Fault.number_not_set_off, Fault.number_not_set_off)
  "\tR2D2 96"      => (Fault.number_not_set_off, Fault.number_not_set_off)
  "Di, - 5"        => (Fault.loose_minus, Fault.loose_minus)
  "Di\t\u{a0}- 5"  => (Fault.loose_minus, Fault.loose_minus)
  "Ann: 170, 65"   => (Fault.several_numbers, none)
  "Ann, 170, F 65" => (Fault.several_numbers, none)
  "1 2 - , 3"      => (Fault.several_numbers, none)
  "- 5"            => (Fault.loose_minus, none)
  "Flat 2 30"      => (Fault.number_not_set_off, none)
  "1,200 5, 30"    => (none, none)
  "Di,\u{a0}- 5"   => (none, none)
}

test "a name may still be indented, or run over several cells" {
  expect guests_in("\tAnn 1\n•\tBo 2\nLee, Cy - 3\n#4\tDi\t4\t\t\n Flat 2, 5 ")
    == [("Ann", 1), ("•\tBo", 2), ("Lee, Cy", 3), ("#4\tDi", 4), ("Flat 2", 5)]
}

test "a further column is noticed wherever it is, and even if it couldn't be read" {
  row = each("4\tDi\t4\t\t", "Ann,170,F,65", "Ann;1,75;F;65", "1234567890123\tAnn\t65")
  expect faults_in(row) == [(1, Fault.several_numbers)]
}

test "another kind of space or digit doesn't hide a numeric word" {
  expect faults_in(each("Ann\u{a0}1 200", "Ann ５ ft 10")) == [(1, Fault.number_not_set_off)]
}

test "a hyphen is a dash only between spaces, and straight after a name" {
  expect guests_in("Ann  -  1\nBo - , 2\nCy -, 3\nDi- 4\nEd - Flo - 5\n-\t6\nGil, - , 7") == [
    ("Ann", 1),
    ("Bo", 2),
    ("Cy -", 3),
    ("Di-", 4),
    ("Ed - Flo", 5),
    ("-", 6),
    ("Gil, -", 7),
  ]
  expect lines_refused("Ann, - 5\n − 5\n- - 5\nAnn - 1,200\n1 2 - , 3") == [1, 2, 3, 4, 5]
}

test "an unseen character after a name doesn't keep a comma on it, or hide a second number" {
  unseen = each("\u{c}", "\r")
  expect guests_in("Ann,{unseen} 5\n={unseen} 6") == [("Ann", 5), ("Guest 2", 6)]
  expect faults_in("1 2{unseen} 3") == [(1, Fault.several_numbers)]
}

table Name | text: Str {
  plain    | "Ann"
  numbered | "Student 7"
  year     | "2019"
  surname  | "Lee, Flat 2"
  absent   | ""
}

// What someone might put in a spreadsheet's cell. Only `number` is one plain number.
type Answer =
  | number(Value, Places)
  | empty
  | in_two_units(u8, u8)
  | in_groups(u8, u8)
  | spaced_minus(u8)

fn Answer.text(self) -> Text {
  match self {
    :number(digits, places) => numbers.write_plain(digits, places)
    :empty => ""
    :in_two_units(large, small) => "{large} ft {small}"
    :in_groups(thousands, rest) => "{thousands} {Int(rest).zero_pad(3)}"
    :spaced_minus(size) => "- {size}"
  }
}

test "a row is read as its first cell's name and its second cell's number, or else refused" (
  cell: Answer,
  has_spare_column: Bool,
) {
  (name, gap) = (each(Name.all), each("\t", ", ", "; ", ": ", " = "))
  row = "{name.text}{gap}{cell.text()}{if has_spare_column and gap == "\t" { gap } else { "" }}"
  list = typed_list.try_read(TypedList { lines: row })
  :number(digits, places) = cell else {
    expect list is none
    return
  }

  guest = Guest { name: if name == :absent { "Guest 1" } else { name.text }, value: digits }
  expect (list else panic("a plain number is accepted")).in_places(places)?.guests == [guest]
}

// The rules for a line again, over the words that it's built from, so that nothing here is parsed.
table Word  | text: Str | is_numeric: Bool | is_number: Bool {
  plain     | "Ann"     | false            | false
  with_code | "李2D2"   | false            | false
  number    | "5"       | true             | true
  with_unit | "5ft"     | true             | false
  with_sign | "#3"      | true             | false
}

table Joint | text: Str | is_mark: Bool {
  space     | " "       | false
  dash      | " - "     | false
  tab       | "\t"      | true
  comma     | ", "      | true
  semicolon | ";"       | true
  colon     | ": "      | true
  equals    | "="       | true
}

// Each word of the name has a joint after it, and the last joint leads to the guest's number.
fn should_be_refused(name: [(Word, Joint)]) -> Bool {
  var cells = List<List<Word>>(), cell = List<Word>()
  for at, (word, joint) in name {
    cell.push(word)
    if joint.is_mark or at == name.size - 1 { cells.push(replace(edit cell, [])) }
  }

  is_set_off = name[name.size - 1].1.is_mark
  if name.any(((word, _)) => word.is_numeric) and not is_set_off { return true }
  if cells.size > 1 and cells.any(it => it.size == 1 and it[0].is_number) { return true }

  // Nor can the number share a later cell with any digit, or the name be a row of numbers.
  if cells.size > 1 and not is_set_off { return cells[cells.size - 1].has(:with_code) }
  name.size > 1
    and name.all(((word, _)) => word.is_number)
    and name[..name.size - 1].all(((_, joint)) => joint == :space)
}

test "every line with up to three words in its name is read or refused, just as the rules say" {
  set_time_limit(120s)
  parts = Word.all.flat_map(word => Joint.all.map(joint => (word, joint)))
  first = each(parts)
  expect_the_rules([first])
  for second in parts {
    expect_the_rules([first, second])
    for third in parts { expect_the_rules([first, second, third]) }
  }
}

fn expect_the_rules(name: [(Word, Joint)]) {
  start = name.map(((word, joint)) => "{word.text}{joint.text}").join("")
  line = "{start}-12"
  if should_be_refused(name) {
    expect (line, lines_refused(line)) == (line, [1])
  } else {
    expect guests_in(line) == [(Text(start.trim_suffix(name[name.size - 1].1.text)), -12)]
  }
}
