// Where the rooms agree and where they don't, with a table of every guest's fate.
import browser
import icons { Icon }
import extra/data_table
import ./club
import ./comparison { Row }
import ./rooms
import ./ropes { Rule }
import ./shares
import ./words

pub view Ledger() {
  live agreement = comparison.agreement(club.nights)
  live split =
    shares.of_three(@agreement.everywhere.size, @agreement.disputed.size, @agreement.nowhere.size)
  live columns = [
    data_table.column("name", "Guest"),
    data_table.column("value", "Value", numeric: true),
  ] + Rule.all.map(rule => data_table.column(rule.name, rooms.name(rule)))
  live table = data_table.table(comparison.rows(club.nights), row => "{row.guest}", @columns)

  <div class="verdicts">
    <Verdict title="Average in every room" guests={@agreement.everywhere} share={@split.0}/>
    <Verdict title="It depends who's asking" guests={@agreement.disputed} share={@split.1}/>
    <Verdict title="Unusual in every room" guests={@agreement.nowhere} share={@split.2}/>
  </div>
  <data_table.Table table={@table} label="Every guest's fate" class="ledger" cards={false}>
    view cell(row, field) { <Cell row={row} field={field}/> }
  </data_table.Table>
  <data_table.Footer table={@table}/>
  <button class="download" on.click={download()}>
    <Icon name={icons.download}/>
    "Download as CSV"
  </button>
}

fn download() {
  Files.download(File([comparison.to_csv(club.nights, club.question)], "average-club.csv"))
}

view Verdict(title: Str, guests: [Int], share: Int) {
  <div class="verdict">
    <span class="tally"><b>{guests.size}</b>" ({share}%)"</span>
    <h3>{title}</h3>
    <p>{words.names(club.watched, guests)}</p>
  </div>
}

view Cell(row: Row, field: Str) {
  if Rule.from_name(field) is some(rule) {
    night = club.nights[Int(rule)]
    <span class="fate" class.stayed={night.exit_round(row.guest) is none} data-room={rule.name}>
      {comparison.fate(night, row.guest)}
    </span>
  } else if field == "value" {
    {club.list.amount(club.list.guests[row.guest].value)}
  } else {
    {row.name}
  }
}
