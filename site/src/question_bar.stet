// Which of a survey's questions is on the floor, and who didn't come in for it.
import ./club
import ./lists
import ./question { Question }
import ./scenery
import ./screen
import ./shares
import ./sum { Sum }

pub view QuestionBar(question: Question) {
  <div class="question-bar">
    if club.questions.size > 1 {
      <label>
        "Question"
        <select value={club.asked} on.change={lists.open_question(value)}>
          for index, choice in club.questions key index {
            <option value={index}>{choice.list.heading()}</option>
          }
        </select>
      </label>
    }
    if scenery.wall_title(screen.drawing_width) != question.list.heading() {
      <p class="whole-heading">{question.list.heading()}</p>
    }
    <Sum
      class="turnout"
      counts={(question.came_in.size, question.absent().size)}
      words={("came in", "didn't")}
      shares={shares.turnout(question)}
    />
  </div>
}

pub view Absentees(question: Question) {
  live rows = question.absent()

  if not @rows.is_empty() {
    <section class="absentees">
      <h2>"Didn't come in"</h2>
      <ul tabindex="0" aria-label="Didn't come in">
        for row in @rows {
          reply = question.replies[row]
          <li>
            <b>{reply.name}</b>
            if reply.wrote.is_empty() { " gave no answer" } else { " wrote “{reply.wrote}”" }
          </li>
        }
      </ul>
    </section>
  }
}
