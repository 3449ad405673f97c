import ./made_up { Typed }
import ./typed_list { TypedList }
import ./write_back

// Written out as text, a number can be compared and measured with no arithmetic on its decimals.
fn shortest(value: Value, places: Places) -> Text {
  numbers.write_plain(value, places).without_trailing_zeros()
}

fn fit_the_limits(texts: [Text]) -> Bool {
  decimals = texts.map(text => (text.cut('.').1 else "").size).max() else 0
  texts.all(text => text.cut('.').0.trim_start_chars(ascii_set("-0")).size + decimals <= 12)
}

test "each typed what-if changes just that guest's number, if the list still fits" (
  typed: Typed,
  what_ifs: List<(u8, Written)>,
) {
  entered = typed.list()
  var list = entered
  for (choice, number) in what_ifs {
    guest = Int(choice) % list.guests.size
    var wanted = list.values().map(value => shortest(value, list.places))
    wanted[guest] = shortest(number.digits, number.places)
    tried = list.with_number(guest, number, entered.places)
    expect (tried is not none) == fit_the_limits(wanted)

    list = tried else continue
    expect list.values().map(value => shortest(value, list.places)) == wanted
    expect typed_list.read(write_back.as_typed(list)).in_places(list.places) == list
  }
}

test "a what-if can take the place of the only number that needed the list's decimals" {
  list = typed_list.read(TypedList { lines: "Ann 0.5\nBo 2" })
  longest = numbers.read("999999999999")
  tried = list.with_number(0, longest, list.places) else panic("it fits")
  expect write_back.as_typed(tried).lines == "Ann, 999999999999\nBo, 2"
  expect list.with_number(1, longest, list.places) is none
}
