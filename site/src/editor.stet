// The dialog in which a class types or pastes its own list.
import storage
import widgets/dialog
import ./club
import ./columns { Columns }
import ./form { Form }
import ./grid
import ./guest_line { Fault }
import ./lists
import ./numbers
import ./ropes { max_guests }
import ./survey { Picks, Survey }
import ./typed_list { BadLine, Refusal }
import ./write_back

const most_problems = 4
const list_example = "Ada 38\nBen 44.5\nCleo 37"
const survey_example = "Name,Height (cm),Commute (min)\nAda,160,10\nBen,162 cm,12"

// What's half typed outlasts a slip of the Escape key, and a reload too.
live draft = storage.slot("draft-list", Form {})

// A list has no picks, so a survey's wait here while the draft is a list.
live set_aside = storage.slot("draft-picks", Picks {})

fn replace_draft(form: Form) {
  if @draft.value.picks is some(picks) { @set_aside.set(picks) }
  @draft.set(form)
}

pub view Editor(on.close) {
  live form = @draft.value
  live is_survey = @form.picks is not none
  live checked = check(@form)

  <dialog.Dialog class="editor" aria-label="Your guest list" on.close={on.close()}>
    <form on.submit={if lists.save_and_open(@form) { on.close() }}>
      <h2>"Your guest list"</h2>
      <div class="segmented" role="group" aria-label="What you have">
        <button
          type="button"
          aria-pressed={not @is_survey}
          on.click={replace_draft(Form { ..@form, picks: none })}
        >
          "A list"
        </button>
        <button
          type="button"
          aria-pressed={@is_survey}
          on.click={replace_draft(Form { ..@form, picks: @form.picks else @set_aside.value })}
        >
          "A survey sheet"
        </button>
      </div>
      if not @is_survey {
        <div class="about">
          <label>
            "What was measured"
            <input
              maxlength="40"
              placeholder="Shoe sizes"
              value={@form.title}
              on.input={@draft.change(it => it.title = copy value)}
            />
          </label>
          <label>
            "Unit"
            <input
              maxlength="12"
              placeholder="Optional"
              value={@form.unit}
              on.input={@draft.change(it => it.unit = copy value)}
            />
          </label>
        </div>
      }
      <label>
        if @is_survey { "Headings and rows" } else { "Names and numbers" }
        <textarea
          autofocus
          spellcheck="false"
          class.rows={@is_survey}
          placeholder={if @is_survey { survey_example } else { list_example }}
          value={@form.text}
          on.input={@draft.change(it => it.text = copy value)}
        ></textarea>
      </label>
      if @checked.survey is some(found) {
        <Columns survey={found} on.pick={@draft.change(it => it.picks = copy value)}/>
      }
      <div
        class="check"
        class.refused={not @checked.is_ready and not @form.text.is_blank()}
        role="status"
      >
        for i, line in @checked.messages key i { <p>{line}</p> }
      </div>
      <footer>
        // These fill only an empty box, so that they can't wipe out a list that's half typed.
        if @form.text.is_blank() {
          if lists.own_form is some(saved) {
            <button type="button" class="ghost" on.click={replace_draft(saved)}>
              "Copy the saved list"
            </button>
          }
          <button type="button" class="ghost" on.click={replace_draft(floor_form())}>
            "Copy the list on the floor"
          </button>
        }
        <button type="button" on.click={on.close()}>"Not now"</button>
        <button class="primary" disabled={not @checked.is_ready}>"Open the doors"</button>
      </footer>
    </form>
  </dialog.Dialog>
}

fn floor_form() -> Form {
  Form.of_list(write_back.for_editor(club.list, club.question is not none))
}

data Checked { is_ready: Bool, messages: List<Text>, survey: Survey? = none }

// The range is read back, so that a slip such as a lost minus sign can be seen.
fn check(form: Form) -> Checked {
  if form.picks is some(picks) { return check_survey(form.text, picks) }
  list = typed_list.read(form.as_list()) catch refusal {
    return Checked { is_ready: false, messages: explain(refusal) }
  }

  values = list.values().sorted()
  range = "from {list.number(values[0])} to {list.amount(values[values.size - 1])}"
  Checked { is_ready: true, messages: ["{values.size.with_noun("guest", "guests")}, {range}."] }
}

fn check_survey(text: Str, picks: Picks) -> Checked {
  cells = grid.read(text) catch refusal {
    return Checked { is_ready: false, messages: [explain_grid(refusal)] }
  }

  found = Survey(cells, picks)
  ticked = found.questions().size
  message = if found.offers.is_empty() {
    "No column has an answer. An answer is a plain number, perhaps followed by its heading's unit, as in “170 cm” under “Height (cm)”."
  } else if ticked == 0 {
    "The doors open only with a question ticked."
  } else {
    "{found.rows.with_noun("row", "rows")} and {ticked.with_noun("question", "questions")}."
  }

  Checked { is_ready: ticked > 0, messages: [message], survey: found }
}

fn explain_grid(refusal: grid.Refusal) -> Text {
  match refusal {
    :empty => "Paste a whole sheet, with its headings, from a spreadsheet or a CSV file. It's kept in this browser."
    :no_rows => "This sheet has only headings. Put a row under them for each person."
    :too_many_rows(count) => "The club holds {max_guests}, and this sheet has {count} rows."
    :too_many_columns(count) =>
      "A sheet can have {grid.max_columns} columns, and this one has {count}."
    :extra_cells(line, cells, headings) => "Line {line} has {cells} cells, under {headings.with_noun("heading", "headings")}. If a comma or a tab is part of a cell, put that cell in double quotes."
    :bad_quote(line) => "Line {line} has a badly closed quote. A cell that begins with a double quote has to end with one, and any inside it are doubled."
    :lone_quote(line) => "Line {line} has a double quote that stands alone. Write out what a ditto mark stands for. A quoted cell can't begin with what divides the cells, or with a line break."
  }
}

fn explain(refusal: Refusal) -> List<Text> {
  match refusal {
    :empty => [
      "Put one guest on each line, or paste two columns from a spreadsheet. The list is kept in this browser.",
    ]
    :too_many(count) => ["The club holds {max_guests}, and this list has {count}."]
    :bad_lines(lines) if lines.size <= most_problems => lines.map(line => explain_line(line))
    :bad_lines(lines) => lines[..most_problems - 1].map(line => explain_line(line))
      + ["{lines.size - most_problems + 1} more lines have problems."]
  }
}

fn explain_line(line: BadLine) -> Text {
  "Line {line.number}, “{line.text}”, {complaint(line.fault)}"
}

fn complaint(fault: Fault) -> Text {
  match fault {
    :misread(:not_a_number) =>
      "doesn't end in a plain number. End it with one, such as 170 or -1.5, or take the line out."
    :misread(:unclear_comma) => "has an unclear comma. Use a point for decimals, a comma and a space after a name, and no comma in thousands."
    :misread(:too_many_digits | :too_many_decimals) => "has more than 12 digits, or more than {numbers.max_places} decimals. Round it, or use another unit."
    :several_numbers => "has more than one number. Keep just one name and one number on each line."
    :number_not_set_off => "has more than one number. Give each guest a line, with one plain number. If a digit is part of the name, put a comma and a space after the name, as in “Flat 2, 30”."
    :loose_minus => "has a dash that could be a minus sign. Join it to the number, or take it out."
    :empty_cell => "ends in an empty cell. Fill that in, or take out the tab before it."
    :too_long_for_list => "needs more than 12 digits, with as many decimals as the others have. Round those to fewer decimals."
  }
}
