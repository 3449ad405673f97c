import ./numbers { Places }

pub fn guests_in(lines: Str) -> List<(Text, Int)> {
  read(TypedList { lines }).guests.map(guest => (guest.name, Int(guest.value)))
}

pub fn faults_in(lines: Str) -> List<(Int, Fault)> {
  _ = read(TypedList { lines }) catch refusal {
    if refusal is :bad_lines(bad) { return bad.map(line => (line.number, line.fault)) }
  }

  []
}

test "all values are counted in the finest decimal place" {
  list = read(TypedList { unit: " m ", lines: "Ann 1.5\nBo 2\nCy 1.75" })
  expect list.values() == [150, 200, 175]
  expect list.amount(150) == "1.50 m"
}

expect faults_in("Ann 0.001\nBo 5000000000") == [(2, Fault.too_long_for_list)]

test "a list has from 1 to 200 guests" {
  expect guests_in(" \n") fails Refusal.empty
  expect guests_in("1\n".repeat(200)).size == 200
  expect guests_in("1\n".repeat(201)) fails Refusal.too_many(201)
}

test "any text is either read whole or refused" (lines: Text) {
  guests = guests_in(lines) catch _ { return }
  expect guests.size == lines.lines().count(line => not unicode.trim(line).is_empty())
}

type Gap = space | comma | tab | colon
type Short = Int where -999 <= it <= 999

// The lists in made_up.tests leave out whatever is refused, so they'd pass if everything were.
test "a list of ordinary lines is accepted, with each name and number as it was typed" (
  first: (u8, Gap, Short, Places),
  rest: List<(u8, Gap, Short, Places)>,
) {
  names = ["Ann", "Zoë O'Neil", "Flat 2", "Lee, Ann", "2019 class", "🕺"]
  gaps = [" ", ", ", "\t", ": "]
  var typed = [first] + rest[..min(rest.size, max_guests - 1)]
  for edit line in typed {
    if names[line.0 % 6] is "Flat 2" | "2019 class" and line.1 == :space { line.1 = :comma }
  }

  lines = typed.map(
    ((
      name,
      gap,
      digits,
      places,
    )) => "{names[name % 6]}{gaps[Int(gap)]}{numbers.write(digits, places)}"
  )

  list = read(TypedList { lines: lines.join("\n") })
  expect list.guests.size == typed.size
  for i, (name, _, digits, places) in typed {
    expect list.guests[i].name == names[name % 6]
    expect i128(list.guests[i].value) * 10.pow(places) == i128(digits) * 10.pow(list.places)
  }
}
