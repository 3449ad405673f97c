// What became of each row of a survey in each question, and who is average at everything.
import ./night { Beat, Night }
import ./question { Question }

pub type Fate = stayed | out(round: Int) | absent

pub fn Fate.of_guest(night: Night, guest: Int) -> Fate {
  if night.exit_round(guest) is some(round) { :out(round) } else { :stayed }
}

pub table Fate.text(self) -> Text {
  :stayed     => "Stayed"
  :out(round) => "Out in round {round + 1}"
  :absent     => "Didn't come in"
}

// A fate for each row. The night has the question's guests, perhaps with a what-if.
pub fn in_question(question: Question, night: Night) -> List<Fate> {
  require night.list.guests.size == question.came_in.size
  claim result.size == question.replies.size
  claim every row, fate in result { (fate == :absent) == (question.replies[row].answer is none) }
  claim every guest, row in question.came_in {
    result[row] == if night.exit_round(guest) is some(round) { Fate.out(round) } else { :stayed }
  }

  List.filled_by(question.replies.size, row => {
    guest = question.guest_from(row) else return Fate.absent
    Fate.of_guest(night, guest)
  })
}

// At every beat, each row is exactly one of inside, outside or didn't come in.
pub proof fn every_row_is_somewhere(question: Question, night: Night, beat: Beat) {
  require night.list.guests.size == question.came_in.size

  spec roll_call = night.roll_call(beat)
  claim is_permutation(
    (roll_call.inside + roll_call.outside).map(guest => question.came_in[guest])
      + question.absent(),
    range_list(0, question.replies.size),
  )
}

pub data Groups { always_stayed: List<Int>, shown_the_door: List<Int>, rest: List<Int> }

// `table` has the rows' fates for each question.
pub fn groups(table: [List<Fate>], rows: Size) -> Groups {
  require table.all(fates => fates.size == rows)

  // The three groups add up to the rows, with nobody lost or counted twice.
  claim is_permutation(
    result.always_stayed + result.shown_the_door + result.rest,
    range_list(0, rows),
  )

  claim every row in result.always_stayed {
    every fates in table { fates[row] == :stayed }
  }

  claim every row in result.shown_the_door {
    any fates in table { fates[row] is :out(_) }
  }

  // The rest were never thrown out, but missed a question.
  claim every row in result.rest {
    (every fates in table { fates[row] is not :out(_) })
      and any fates in table { fates[row] == :absent }
  }

  everyone = List.filled_by(rows, row => row)
  Groups {
    always_stayed: everyone.filter(row => always_stayed(table, row)),
    shown_the_door: everyone.filter(row => was_out(table, row)),
    rest: everyone.filter(row => not always_stayed(table, row) and not was_out(table, row)),
  }
}

fn always_stayed(table: [List<Fate>], row: Int) -> Bool {
  table.all(fates => fates[row] == :stayed)
}

fn was_out(table: [List<Fate>], row: Int) -> Bool { table.any(fates => fates[row] is :out(_)) }
