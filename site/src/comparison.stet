// Each guest's fate in all three rooms.
import csv
import ./night { Night, by_value }
import ./numbers
import ./rooms

// `nights` is one night for each room, all with the same list.
pub fn rooms_survived(nights: [Night], guest: Int) -> Int {
  nights.count(night => night.exit_round(guest) is none)
}

pub fn fate(night: Night, guest: Int) -> Text {
  if night.exit_round(guest) is some(round) { "Out in round {round + 1}" } else { "Stayed" }
}

pub data Agreement { everywhere: List<Int>, disputed: List<Int>, nowhere: List<Int> }

pub fn agreement(nights: [Night]) -> Agreement {
  require nights.size >= 1

  // The three groups add up to the list, with nobody lost or counted twice.
  claim is_permutation(
    result.everywhere + result.disputed + result.nowhere,
    range_list(0, nights[0].list.guests.size),
  )

  claim every guest in result.everywhere { nights.all(night => night.exit_round(guest) is none) }
  claim every guest in result.nowhere { nights.all(night => night.exit_round(guest) is not none) }
  claim every guest in result.disputed {
    nights.any(night => night.exit_round(guest) is none)
      and nights.any(night => night.exit_round(guest) is not none)
  }

  guests = by_value(nights[0].list)
  Agreement {
    everywhere: guests.filter(guest => rooms_survived(nights, guest) == nights.size),
    disputed: guests.filter(guest => 0 < rooms_survived(nights, guest) < nights.size),
    nowhere: guests.filter(guest => rooms_survived(nights, guest) == 0),
  }
}

// The guests are in the order that they were entered, to sit beside the sheet that they came from.
pub fn to_csv(nights: [Night]) -> Text {
  list = nights[0].list
  var writer = csv.Writer.for_people(',')
  policies =
    nights.map(night => "{rooms.name(night.rule())} ({rooms.formula(night.evening.policy)})")
  writer.write_row(["Guest", list.heading()] + policies)
  for index, guest in list.guests {
    writer.write_row(
      [guest.name, numbers.write_plain(guest.value, list.places)]
        + nights.map(night => fate(night, index))
    )
  }

  writer.take_text()
}
