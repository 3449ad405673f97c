// Where the rooms agree and where they don't, with a table of every guest's fate.
import browser
import icons { Icon }
import extra/data_table
import ./cards { Cards, Group }
import ./club
import ./comparison { Row }
import ./fate_label { FateLabel }
import ./fates { Fate }
import ./rooms
import ./ropes { Rule }
import ./words

pub view Ledger() {
  live agreement = comparison.agreement(club.nights)
  live groups = [
    Group { title: "Average in every room", members: @agreement.everywhere },
    Group { title: "It depends who's asking", members: @agreement.disputed },
    Group { title: "Unusual in every room", members: @agreement.nowhere },
  ]
  live columns = [
    data_table.column("name", "Guest"),
    data_table.column("value", "Value", numeric: true),
  ] + Rule.all.map(rule => data_table.column(rule.name, rooms.name(rule)))
  live table = data_table.table(comparison.rows(club.nights), row => "{row.guest}", @columns)

  <Cards groups={@groups} style={:verdict}>
    view names(group) { <p>{words.names(club.watched, group.members)}</p> }
  </Cards>
  <data_table.Table table={@table} label="Every guest's fate" class="ledger" cards={false}>
    view cell(row, field) { <Cell row={row} field={field}/> }
  </data_table.Table>
  <data_table.Footer table={@table}/>
  <button class="download" on.click={download()}>
    <Icon name={icons.download}/>
    "Download as CSV"
  </button>
}

fn download() {
  Files.download(File([comparison.to_csv(club.nights, club.question)], "average-club.csv"))
}

view Cell(row: Row, field: Str) {
  if Rule.from_name(field) is some(rule) {
    fate = Fate.of_guest(club.nights[Int(rule)], row.guest)
    <FateLabel fate={fate} class="fate" data-room={rule.name}/>
  } else if field == "value" {
    {club.list.amount(club.list.guests[row.guest].value)}
  } else {
    {row.name}
  }
}
