// Each guest's fate in all three rooms.
import csv
import ./night { Night, by_value }
import ./numbers
import ./rooms

// `nights` is one night for each room, all with the same list.
pub fn rooms_survived(nights: [Night], guest: Int) -> Int {
  nights.count(night => night.exit_round(guest) is none)
}

pub fn fate(night: Night, guest: Int) -> Text {
  if night.exit_round(guest) is some(round) { "Out in round {round + 1}" } else { "Stayed" }
}

pub data Agreement { everywhere: List<Int>, disputed: List<Int>, nowhere: List<Int> }

pub fn agreement(nights: [Night]) -> Agreement {
  guests = by_value(nights[0].list)
  Agreement {
    everywhere: guests.filter(guest => rooms_survived(nights, guest) == nights.size),
    disputed: guests.filter(guest => 0 < rooms_survived(nights, guest) < nights.size),
    nowhere: guests.filter(guest => rooms_survived(nights, guest) == 0),
  }
}

// The guests are in the order that they were entered, to sit beside the sheet that they came from.
pub fn to_csv(nights: [Night]) -> Text {
  list = nights[0].list
  var writer = csv.Writer.for_people(',')
  policies =
    nights.map(night => "{rooms.name(night.rule())} ({rooms.formula(night.evening.policy)})")
  writer.write_row(["Guest", list.heading()] + policies)
  for index, guest in list.guests {
    writer.write_row(
      [guest.name, numbers.write_plain(guest.value, list.places)]
        + nights.map(night => fate(night, index))
    )
  }

  writer.take_text()
}
