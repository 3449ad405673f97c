// Whether the doors can open on what's in the editor's form, and to whom.
import ./form { Form }
import ./grid
import ./guest_list { GuestList }
import ./question { Question }
import ./survey { Picks, Survey }
import ./typed_list { TypedList }

// Who comes to the club: an ordinary list, or those who answered a survey's first question.
pub data Party { list: GuestList, questions: List<Question> = [] }

pub type Refusal =
  | of_list(typed_list.Refusal)
  | of_sheet(grid.Refusal)
  | no_answers
  | nothing_ticked

pub type Decision = admit(Party) | refuse(Refusal)

// There's a `survey` whenever a sheet's cells can be read, so that a refused one's picks can be
// mended.
pub data Checked { decision: Decision, survey: Survey? = none }

pub fn check(form: Form) -> Checked {
  if form.picks is some(picks) { check_sheet(form.text, picks) } else { check_list(form.as_list()) }
}

pub fn party_of(form: Form) -> Party? {
  :admit(party) = check(form).decision else return none
  party
}

fn check_list(typed: TypedList) -> Checked {
  list = typed_list.read(typed) catch refusal {
    return Checked { decision: :refuse(:of_list(refusal)) }
  }

  Checked { decision: :admit(Party { list }) }
}

fn check_sheet(text: Str, picks: Picks) -> Checked {
  cells = grid.read(text) catch refusal { return Checked { decision: :refuse(:of_sheet(refusal)) } }
  found = Survey(cells, picks)
  Checked { decision: decide(found), survey: found }
}

fn decide(found: Survey) -> Decision {
  if found.offers.is_empty() { return :refuse(:no_answers) }
  questions = found.questions()
  list = questions.first()?.list else return :refuse(:nothing_ticked)
  :admit(Party { list, questions })
}
