// One column of a survey sheet: what each row wrote, and the guest list of those who answered.
import unicode
import ./guest_list { Guest, GuestList }
import ./numbers { Places, Written }
import ./ropes { max_guests }

pub data Heading { title: Text, unit: Text }

// Columns are counted from 0.
pub fn Heading.new(cell: Str, column: Int) -> Heading {
  (title, unit) = cut_unit(cell)
  Heading { title: if title.is_empty() { "Column {column + 1}" } else { title }, unit }
}

// The final brackets may have others inside them, as in "Noise (dB(A))".
fn cut_unit(cell: Str) -> (Str, Str) {
  inner = cell.strip_suffix(")") else return (cell, "")
  var depth = 0
  for at in reverse 0..inner.size {
    if inner[at] == ')' { depth += 1 }
    if inner[at] != '(' { continue }
    if depth == 0 {
      return (unicode.trim(inner[..at]), unicode.trim(inner[at + 1..]))
    }

    depth -= 1
  }

  (cell, "")
}

pub fn Heading.text(self) -> Text { guest_list.write_heading(@title, @unit) }

// An answer is a number, perhaps followed by this heading's unit.
pub fn Heading.answer(self, cell: Str) -> Written? {
  if numbers.try_read(cell) is some(number) { return number }
  folded = unicode.fold_full(cell)
  numbers.try_read(unicode.trim(try folded.strip_suffix(unicode.fold_full(@unit))))
}

pub data Reply { name: Text, wrote: Text, answer: Written? }

// There's a reply for each row of the sheet, and `came_in` has the row of each guest in the list.
pub type Question {
  pub readonly replies: List<Reply>,
  pub readonly came_in: List<Int>,
  pub readonly list: GuestList,
}
  // The guests are just those who answered, in the sheet's order.
  claim @came_in == range_list(0, @replies.size).filter(row => @replies[row].answer is not none)
  claim @list.guests.size == @came_in.size
  // Each has their own name, and exactly the number that they gave.
  claim every guest, row in @came_in {
    @list.guests[guest].name == @replies[row].name
      and @replies[row].answer?.in_places(@list.places) == @list.guests[guest].value
  }

// There's no question if nobody answered, or if the answers don't fit together.
pub fn ask(heading: Heading, replies: [Reply]) -> Question? {
  require replies.size <= max_guests

  // As in a typed list, the decimals are the most that any answer has.
  spec most = replies.filter_map(reply => reply.answer?.places).max()
  claim if result is some(question) {
    question.replies == replies
      and question.list.places == most
      and (question.list.title, question.list.unit) == (heading.title, heading.unit)
  }

  claim (result is not none) == (most is some(places) and replies.all(it => fits(it, places)))

  places = try replies.filter_map(reply => reply.answer?.places).max()
  var came_in = List<Int>(), guests = List<Guest>()
  for row, reply in replies {
    answer = reply.answer else continue
    guests.push(Guest { name: reply.name, value: try answer.in_places(places) })
    came_in.push(row)
  }

  list = GuestList { title: heading.title, unit: heading.unit, places, guests }
  Question { replies, came_in, list }
}

spec fn fits(reply: Reply, places: Places) -> Bool {
  reply.answer is none or reply.answer?.in_places(places) is not none
}

// This row's position in the guest list.
pub fn Question.guest_from(self, row: Int) -> Int? {
  require 0 <= row < @replies.size
  claim (result is none) == (@replies[row].answer is none)
  claim if result is some(guest) { 0 <= guest < @came_in.size and @came_in[guest] == row }

  @came_in.find(row)
}

// The rows of those who didn't come in.
pub fn Question.absent(self) -> List<Int> {
  claim is_permutation(@came_in + result, range_list(0, @replies.size))

  List.filled_by(@replies.size, row => row).filter(row => @replies[row].answer is none)
}
