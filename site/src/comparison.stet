// Each guest's fate in all three rooms.
import csv
import fields
import ./fates { Fate }
import ./night { Night, by_value }
import ./numbers
import ./question { Question }
import ./rooms
import ./ropes { Rule, max_guests }

// `nights` is one night for each room, all with the same list.
pub fn rooms_survived(nights: [Night], guest: Int) -> Int {
  nights.count(night => night.exit_round(guest) is none)
}

pub fn fate(night: Night, guest: Int) -> Text { Fate.of_guest(night, guest).text() }

pub data Agreement { everywhere: List<Int>, disputed: List<Int>, nowhere: List<Int> }

pub fn agreement(nights: [Night]) -> Agreement {
  require nights.size >= 1

  // The three groups add up to the list, with nobody lost or counted twice.
  claim is_permutation(
    result.everywhere + result.disputed + result.nowhere,
    range_list(0, nights[0].list.guests.size),
  )

  claim every guest in result.everywhere { nights.all(night => night.exit_round(guest) is none) }
  claim every guest in result.nowhere { nights.all(night => night.exit_round(guest) is not none) }
  claim every guest in result.disputed {
    nights.any(night => night.exit_round(guest) is none)
      and nights.any(night => night.exit_round(guest) is not none)
  }

  guests = by_value(nights[0].list)
  Agreement {
    everywhere: guests.filter(guest => rooms_survived(nights, guest) == nights.size),
    disputed: guests.filter(guest => 0 < rooms_survived(nights, guest) < nights.size),
    nowhere: guests.filter(guest => rooms_survived(nights, guest) == 0),
  }
}

// The table sorts by these numbers. Its cells are drawn from the nights.
pub data Row { guest: Int, name: Text, value: Int, mean: Int, median: Int, quartiles: Int }
pub Row is fields.Fields

pub fn rows(nights: [Night]) -> List<Row> {
  require nights.size == Rule.all.size

  spec own = nights[0].list.guests

  // Each guest has one row, with their own name and number.
  claim is_permutation(result.map(row => row.guest), range_list(0, own.size))
  claim every row in result {
    row.name == own[row.guest].name and row.value == own[row.guest].value
  }

  // Each room's column sorts by that room's own rounds.
  claim every row in result {
    row.mean == (nights[Int(Rule.mean)].exit_round(row.guest) else max_guests)
      and row.median == (nights[Int(Rule.median)].exit_round(row.guest) else max_guests)
      and row.quartiles == (nights[Int(Rule.quartiles)].exit_round(row.guest) else max_guests)
  }

  guests = nights[0].list.guests
  unsorted = nights[0].list.everyone().map(guest => {
    // No night has as many rounds as guests, so those who stayed sort last.
    lasted = nights.map(night => night.exit_round(guest) else max_guests)
    Row {
      guest,
      name: guests[guest].name,
      value: guests[guest].value,
      mean: lasted[0],
      median: lasted[1],
      quartiles: lasted[2],
    }
  })

  unsorted.sorted_by(row => (row.mean, row.median, row.quartiles, row.value, row.name[..]))
}

// The guests are in the order that they were entered, to sit beside the sheet that they came from.
// So if the nights are a survey's question, those who didn't come in have rows too.
pub fn to_csv(nights: [Night], question: Question?) -> Text {
  list = nights[0].list
  var writer = csv.Writer.for_people(',')
  policies =
    nights.map(night => "{rooms.name(night.rule())} ({rooms.formula(night.evening.policy)})")
  writer.write_row(["Guest", list.heading()] + policies)
  if question is some(asked) {
    for row, reply in asked.replies {
      writer.write_row(
        if asked.guest_from(row) is some(guest) {
          csv_row(nights, guest)
        } else {
          [reply.name, ""] + nights.map(_ => Fate.absent.text())
        }
      )
    }
  } else {
    for guest in list.everyone() { writer.write_row(csv_row(nights, guest)) }
  }

  // Without the byte-order mark, a spreadsheet may not read the file as UTF-8.
  "\u{feff}{writer.take_text()}"
}

fn csv_row(nights: [Night], guest: Int) -> List<Text> {
  list = nights[0].list
  [list.guests[guest].name, numbers.write_plain(list.guests[guest].value, list.places)]
    + nights.map(night => fate(night, guest))
}
