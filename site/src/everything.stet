// Who is average at everything, with a table of each person's fate in each question.
import fields
import extra/data_table
import ./cards { Cards, Group }
import ./club
import ./fate_label { FateLabel }
import ./fates
import ./night { Night }
import ./rooms

data Person { row: Int, name: Text }
Person is fields.Fields

pub view Everything() {
  live policy = club.watched.evening.policy
  live names = club.questions[0].replies.map(reply => reply.name)

  // Only the question on the floor can have a what-if, so a drag doesn't replay the others.
  live as_entered = club.questions.map(it => fates.in_question(it, Night(it.list, @policy)))
  live on_the_floor = fates.in_question(club.questions[club.asked], club.watched)
  live by_question = @as_entered[..club.asked] + [@on_the_floor] + @as_entered[club.asked + 1..]
  live rows = fates.groups(@by_question, @names.size)
  live groups = [
    Group { title: "Stayed in every question", members: @rows.always_stayed },
    Group { title: "Shown the door at least once", members: @rows.shown_the_door },
    Group { title: "Never shown the door, but missed a question", members: @rows.rest },
  ]

  live people = List.filled_by(@names.size, row => Person { row, name: @names[row] })
  live columns = [data_table.column("name", "Guest")] + List.filled_by(
    club.questions.size,
    index => data_table.column("{index}", club.questions[index].list.heading(), has_data: false),
  )
  live table = data_table.table(@people, person => "{person.row}", @columns)

  <section class="everything" data-room={club.room.name} aria-label="Average at everything">
    <p class="lead">"In the " <b>{rooms.name(club.room)}</b> ", at {rooms.formula(@policy)}."</p>
    <Cards groups={@groups} style={:group}>
      view names(group) { <Members group={group} names={@names}/> }
    </Cards>
    <data_table.Table
      table={@table}
      label="Each person's fate in each question"
      class="by-question pin-first"
      cards={false}
    >
      view cell(person, field) {
        if field.to_int() is some(index) {
          <FateLabel fate={@by_question[index][person.row]} class="outcome"/>
        } else {
          <span class="person">{person.name}</span>
        }
      }
    </data_table.Table>
    <data_table.Footer table={@table}/>
  </section>
}

// A name may have a comma in it, so each is set apart.
view Members(group: Group, names: [Text]) {
  if group.members.is_empty() {
    <p>"Nobody"</p>
  } else {
    <ul class="members" tabindex="0" aria-label={group.title}>
      for row in group.members { <li>{names[row]}</li> }
    </ul>
  }
}
