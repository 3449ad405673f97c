// A list of named numbers, and how a what-if changes it.
import ./numbers { Places, Written }
import ./ropes { Value, max_guests }

// Two guests may share a name, so each is known by their position in the list.
pub data Guest { name: Text, value: Value }

pub data GuestList { title: Text, unit: Text, places: Places, guests: List<Guest> }
  where 1 <= guests.size <= max_guests

pub fn GuestList.everyone(self) -> List<Int> {
  claim result == range_list(0, @guests.size)

  List.filled_by(@guests.size, guest => guest)
}

pub fn GuestList.values(self) -> List<Value> { @guests.map(guest => guest.value) }

pub fn GuestList.number(self, value: Value) -> Text { numbers.write(value, @places) }

pub fn GuestList.amount(self, value: Value) -> Text {
  if @unit.is_empty() { @number(value) } else { "{@number(value)} {@unit}" }
}

pub fn GuestList.heading(self) -> Text { write_heading(@title, @unit) }

pub fn write_heading(title: Str, unit: Str) -> Text {
  if unit.is_empty() { title } else { "{title} ({unit})" }
}

// The same guests and numbers, written with this many decimals, if they all still fit.
pub fn GuestList.in_places(self, places: Places) -> GuestList? {
  claim if places == @places { result == self }
  claim if result is some(list) {
    list.places == places
      and places >= @places
      and list.guests.size == @guests.size
      and every i, guest in list.guests {
        guest.name == @guests[i].name
          and guest.value == @guests[i].value * 10.power(places - @places)
      }
  }

  var guests = List<Guest>()
  for at, guest in @guests {
    invariant guests.size == at and (at == 0 or places >= @places)

    value = try Written { digits: guest.value, places: @places }.in_places(places)
    guests.push(Guest { name: guest.name, value })
  }

  GuestList { title: @title, unit: @unit, places, guests }
}

pub fn GuestList.billionths(self, guest: Int) -> i128 {
  Written { digits: @guests[guest].value, places: @places }.billionths()
}

// The list with one guest's number changed, unless no count of decimals can hold it. It's written
// with the usual decimals if it can be, and otherwise with as few as it needs.
pub fn GuestList.with_number(self, guest: Int, number: Written, usual: Places) -> GuestList? {
  require 0 <= guest < @guests.size

  // That guest has exactly the number that was given, and nothing else changes.
  claim if result is some(list) {
    list.title == @title
      and list.unit == @unit
      and list.guests.size == @guests.size
      and every i in 0..@guests.size {
        list.guests[i].name == @guests[i].name
          and list.billionths(i) == if i == guest { number.billionths() } else { @billionths(i) }
      }
  }

  // It's refused only if there's no way to write it within the limits.
  claim (result is none) == not any places: Places { @can_hold(guest, number, places) }
  claim if @can_hold(guest, number, usual) { result?.places == usual }

  wanted = @everyone().map(i => if i == guest { number.billionths() } else { @billionths(i) })
  if @with_billionths(wanted, usual) is some(list) { return list }
  for places in 0..=numbers.max_places {
    invariant every fewer: Places { fewer >= places or not @can_hold(guest, number, fewer) }

    if @with_billionths(wanted, places) is some(list) { return list }
  }

  none
}

spec fn GuestList.can_hold(self, guest: Int, number: Written, places: Places) -> Bool {
  every i in 0..@guests.size {
    numbers.from_billionths(if i == guest { number.billionths() } else { @billionths(i) }, places)
      is not none
  }
}

fn GuestList.with_billionths(self, wanted: [i128], places: Places) -> GuestList? {
  var guests = List<Guest>()
  for at, guest in @guests {
    guests.push(Guest { name: guest.name, value: try numbers.from_billionths(wanted[at], places) })
  }

  GuestList { title: @title, unit: @unit, places, guests }
}
