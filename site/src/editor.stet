// The dialog in which a class types or pastes its own list.
import storage
import widgets/dialog
import ./admission
import ./advice
import ./club
import ./columns { Columns }
import ./form { Form }
import ./lists
import ./survey { Picks, Survey }
import ./write_back

const list_example = "Ada 38\nBen 44.5\nCleo 37"
const survey_example = "Name,Height (cm),Commute (min)\nAda,160,10\nBen,162 cm,12"

table Kind | choice: Str      | box_label: Str      | example: Str {
  list     | "A list"         | "Names and numbers" | list_example
  survey   | "A survey sheet" | "Headings and rows" | survey_example
}

// What's half typed outlasts a slip of the Escape key, and a reload too.
live draft = storage.slot("draft-list", Form {})

// A list has no picks, so a survey's wait here while the draft is a list.
live set_aside = storage.slot("draft-picks", Picks {})

fn replace_draft(form: Form) {
  if @draft.value.picks is some(picks) { @set_aside.set(picks) }
  @draft.set(form)
}

fn switch_to(kind: Kind) {
  picks: Picks? = match kind {
    :list => none
    :survey => @draft.value.picks else @set_aside.value
  }

  replace_draft(Form { ..@draft.value, picks })
}

// The view reads one field at a time. Reading a whole `Checked` there, in three places, made each
// key in the largest sheet a fifth slower.
data Status { is_ready: Bool, messages: List<Text>, survey: Survey? }

fn status_of(form: Form) -> Status {
  checked = admission.check(form)
  Status {
    is_ready: checked.party() is not none,
    messages: advice.messages(checked),
    survey: if checked is :survey(found) { found } else { none },
  }
}

pub view Editor(on.close) {
  live form = @draft.value
  live kind = if @form.picks is none { Kind.list } else { Kind.survey }
  live status = status_of(@form)

  <dialog.Dialog class="editor" aria-label="Your guest list" on.close={on.close()}>
    <form on.submit={if lists.save_and_open(@form) { on.close() }}>
      <h2>"Your guest list"</h2>
      <div class="segmented" role="group" aria-label="What you have">
        for other in Kind.all {
          <button type="button" aria-pressed={other == @kind} on.click={switch_to(other)}>
            {other.choice}
          </button>
        }
      </div>
      if @kind == :list { <TitleAndUnit/> }
      <label>
        {@kind.box_label}
        <textarea
          autofocus
          spellcheck="false"
          class.rows={@kind == :survey}
          placeholder={@kind.example}
          value={@form.text}
          on.input={@draft.change(it => it.text = copy value)}
        ></textarea>
      </label>
      if @status.survey is some(found) {
        <Columns survey={found} on.pick={@draft.change(it => it.picks = copy value)}/>
      }
      <div
        class="check"
        class.refused={not @status.is_ready and not @form.text.is_blank()}
        role="status"
      >
        for i, line in @status.messages key i { <p>{line}</p> }
      </div>
      <footer>
        // These fill only an empty box, so that they can't wipe out a list that's half typed.
        if @form.text.is_blank() { <CopyButtons/> }
        <button type="button" on.click={on.close()}>"Not now"</button>
        <button class="primary" disabled={not @status.is_ready}>"Open the doors"</button>
      </footer>
    </form>
  </dialog.Dialog>
}

view TitleAndUnit() {
  <div class="about">
    <label>
      "What was measured"
      <input
        maxlength="40"
        placeholder="Shoe sizes"
        value={@draft.value.title}
        on.input={@draft.change(it => it.title = copy value)}
      />
    </label>
    <label>
      "Unit"
      <input
        maxlength="12"
        placeholder="Optional"
        value={@draft.value.unit}
        on.input={@draft.change(it => it.unit = copy value)}
      />
    </label>
  </div>
}

view CopyButtons() {
  if lists.own_form is some(saved) {
    <button type="button" class="ghost" on.click={replace_draft(saved)}>
      "Copy the saved list"
    </button>
  }
  <button type="button" class="ghost" on.click={copy_the_floor()}>
    "Copy the list on the floor"
  </button>
}

fn copy_the_floor() {
  replace_draft(Form.of_list(write_back.for_editor(club.list, club.question is not none)))
}
