// One line of a list, read as a name and a number. README.md's "How a line is read" has these rules
// in the same order.
import unicode
import ./numbers { Misread, Written }

// A link's lines were written by the page, so its names are already settled. They may be ones that
// an earlier version took, and that would now be doubted if they were typed.
pub type Origin = typed | link

pub type Fault =
  | misread(Misread)
  | several_numbers
  | number_not_set_off
  | loose_minus
  | empty_cell
  | too_long_for_list

// The reasons to refuse a line that ends in a number. The first that applies gives its message, so
// two that have the same fault can't be made one if another comes between them.
table Doubt                        | fault: Fault             | refuses_a_link: Bool {
  comma_could_end_the_name         | :misread(:unclear_comma) | true
  name_ends_in_a_column_of_numbers | :several_numbers         | true
  name_is_a_row_of_numbers         | :several_numbers         | true
  number_could_be_missing          | :empty_cell              | true
  digit_shares_the_numbers_cell    | :number_not_set_off      | true
  minus_begins_the_numbers_cell    | :loose_minus             | true
  name_has_a_number_for_a_cell     | :several_numbers         | false
  name_is_a_minus                  | :loose_minus             | false
  numeric_word_is_not_set_off      | :number_not_set_off      | false
}

const link_doubts: List<Doubt> = Doubt.all.filter(doubt => doubt.refuses_a_link)

// The text mustn't be blank. The name is empty if there's only a number.
pub fn read(text: Str, origin: Origin) -> (Text, Written) {
  match origin {
    :typed => Line(text).without_dash().read(Doubt.all)
    :link => Line(text).read(link_doubts)
  }
}

fn Line.read(self, doubts: [Doubt]) -> (Text, Written) {
  number = numbers.read(@last_word) catch misread { fail Fault.misread(misread) }
  if doubts.first_where(doubt => @raises(doubt)) is some(doubt) { fail doubt.fault }
  (Text(@name), number)
}

fn Line.raises(self, doubt: Doubt) -> Bool {
  match doubt {
    // "Player 1,172" could be Player 1 with 172, or Player with 1172.
    :comma_could_end_the_name => @last_word.has(',') and @gap is "" | " " | ","
    // "Ann, 170, 65"
    :name_ends_in_a_column_of_numbers => @name_cells[@name_cells.size - 1].ends_in_a_number()
    // "12 15 18"
    :name_is_a_row_of_numbers => @name.has(' ')
      and not @name.has(',')
      and @name.split(' ').all(word => numbers.is_number(word))
    // "Student 7" and then a tab, where the 7 may be the end of a name whose own cell is empty.
    :number_could_be_missing =>
      @ends_in_a_tab and not (@lead_in.mark == '\t' and unicode.trim(@lead_in.text).is_empty())
    // "Ann, 1 h 30"
    :digit_shares_the_numbers_cell =>
      @lead_in.mark is not none and @lead_in.text.bytes.any(byte => byte.is_digit())
    // "Ann, - 5"
    :minus_begins_the_numbers_cell => @lead_in.mark is not none and @lead_in.begins_with_a_minus()
    // "Ann, 170, F, 65"
    :name_has_a_number_for_a_cell =>
      @name_cells.size > 1 and @name_cells.any(cell => cell.is_meant_as_a_number())
    // "- 5"
    :name_is_a_minus => not has_mark(@gap) and @name is "-" | "−"
    // "Flat 2 30"
    :numeric_word_is_not_set_off =>
      not has_mark(@gap) and @name_cells.any(cell => cell.has_a_numeric_word())
  }
}

// `gap` is between the name and the last word. `lead_in` is the number's own cell, up to the
// number.
data Line {
  name: Str,
  name_cells: List<Cell>,
  gap: Str,
  lead_in: Cell,
  last_word: Str,
  ends_in_a_tab: Bool,
}

const marks = ascii_set("\t,;:=")

// A name loses all of these from its end at once. If trimming it later laid bare a comma, the name
// would be shorter each time that its list was written out and read again.
const trailers = ascii_set(" \t,;:=\r\u{c}")

fn Line.new(untrimmed: Str) -> Line {
  text = unicode.trim(untrimmed)
  (indent, some(tail)) = untrimmed.cut_text(text) else panic("the text was cut from it")
  var start = text.size
  while start > 0 and text[start - 1] != ' ' and not is_mark(text, start - 1) { start -= 1 }
  name = text[..start].trim_end_chars(trailers)

  // A tab in the indent ends an empty cell, so the indent is cut up too.
  cells = cells_of(untrimmed[..indent.size + start])
  Line {
    name,
    name_cells: cells_of(name),
    gap: text[name.size..start],
    lead_in: cells[cells.size - 1],
    last_word: text[start..],
    ends_in_a_tab: tail.has('\t'),
  }
}

// The hyphen in "Ann - 170" is only a dash. It needs a space on each side, and no mark before it.
fn Line.without_dash(take self) -> Line {
  before = @name.strip_suffix(" -") else return self
  name = before.trim_end_chars(trailers)
  if not @gap.starts_with(" ") or has_mark(before[name.size..]) { return self }
  Line { ..self, name, name_cells: cells_of(name) }
}

// A comma or a colon between two digits is taken as part of the number, so that 1:30 is refused
// and isn't read as 30.
fn is_mark(text: Str, at: Int) -> Bool {
  if not marks.has(text[at]) { return false }
  is_between_digits = 0 < at < text.size - 1 and text[at - 1].is_digit() and text[at + 1].is_digit()
  not (is_between_digits and text[at] is ',' | ':')
}

fn has_mark(gap: Str) -> Bool { gap.bytes.any(byte => marks.has(byte)) }

// `mark` is the one before the cell, so the first cell has none. The text isn't trimmed.
data Cell { mark: u8?, text: Str }

fn cells_of(text: Str) -> List<Cell> {
  var cells = List<Cell>(), mark: u8? = none, start = 0
  for at in 0..text.size {
    if not is_mark(text, at) { continue }
    cells.push(Cell { mark, text: text[start..at] })
    (mark, start) = (text[at], at + 1)
  }

  cells.push(Cell { mark, text: text[start..] })
  cells
}

pub fn with_spaces_for_marks(name: Str) -> Text {
  cells_of(name).map(cell => unicode.trim(cell.text)).join(" ")
}

// Columns are parted by a tab, a semicolon or a comma, even one between digits as in "Room 4,12".
fn Cell.ends_in_a_number(self) -> Bool {
  if @text.cut_last(',') is (_, some(column)) { return numbers.is_number(column.trim()) }
  @mark is some('\t' | ';' | ',') and numbers.is_number(@text.trim())
}

// Only after a tab does a no-break space, or another unusual one, count as padding here.
fn Cell.begins_with_a_minus(self) -> Bool {
  words = if @mark == '\t' { unicode.trim(@text) } else { @text.trim() }
  words.starts_with("-") or words.starts_with("−")
}

// A column of 1,75 is a number too, though it isn't one that could be read.
fn Cell.is_meant_as_a_number(self) -> Bool {
  _ = numbers.read(unicode.trim(@text)) catch misread { return misread != :not_a_number }
  true
}

fn Cell.has_a_numeric_word(self) -> Bool { unicode.words(@text).any(word => is_numeric(word)) }

// 5, 5ft and #3 are numeric, and R2D2 isn't.
fn is_numeric(word: Str) -> Bool {
  (before_letters, _) = unicode.split_prefix_where(word, char => not unicode.is_letter(char))
  before_letters.char_list().any(char => unicode.is_digit(char))
}
