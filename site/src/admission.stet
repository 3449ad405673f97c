// Whether the doors can open on what's in the editor's form, and to whom.
import ./form { Form }
import ./grid
import ./guest_list { GuestList }
import ./question { Question }
import ./survey { Survey }
import ./typed_list

// Who comes to the club: an ordinary list, or those who answered a survey's first question.
pub data Party { list: GuestList, questions: List<Question> = [] }

pub type Checked =
  | list(GuestList)
  | survey(Survey)
  | bad_list(typed_list.Refusal)
  | bad_sheet(grid.Refusal)

pub fn check(form: Form) -> Checked {
  if form.picks is some(picks) {
    cells = grid.read(form.text) catch refusal { return :bad_sheet(refusal) }
    return :survey(Survey(cells, picks))
  }

  list = typed_list.read(form.as_list()) catch refusal { return :bad_list(refusal) }
  :list(list)
}

// The doors can open just when there's a party, so a survey needs a ticked question.
pub fn Checked.party(self) -> Party? {
  match self {
    :list(list) => Party { list }
    :survey(found) => {
      questions = found.questions()
      Party { list: try questions.first()?.list, questions }
    }
    :bad_list(_) | :bad_sheet(_) => none
  }
}
