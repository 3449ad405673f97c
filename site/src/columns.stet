// The part of the editor in which a survey's names and questions are picked.
import ./question { Heading }
import ./survey { Picks, Survey }

pub view Columns(survey: Survey, on.pick: Picks) {
  <label>
    "Column of names"
    <select value={survey.picks.names} on.change={on.pick(Picks { ..survey.picks, names: value })}>
      <option value="">"None"</option>
      for column, cell in survey.picks.headings key column {
        <option value={column}>{Heading(cell, column).text()}</option>
      }
    </select>
  </label>
  if not survey.offers.is_empty() {
    <fieldset class="offers">
      <legend>"Questions"</legend>
      for offer in survey.offers {
        <label class="offer">
          <input
            type="checkbox"
            checked={survey.is_ticked(offer)}
            disabled={offer.question is none}
            on.change={on.pick(survey.picks.with_tick(offer.column, checked))}
          />
          <span>
            "{offer.heading.text()} "
            <small>
              {offer.answers.with_noun("answer", "answers")}
              if offer.question is none {
                ", which need more than 12 digits when they all have as many decimals"
              }
            </small>
          </span>
        </label>
      }
    </fieldset>
  }
}
