import ./form { Form }
import ./typed_list { TypedList }

fn said_of(text: Str) -> List<Text> { messages(admission.check(Form { text })) }

table Remedy | advice: Str                        | comma_becomes: Str {
  point      | "a point for decimals"             | "."
  space      | "a comma and a space after a name" | ", "
  nothing    | "no comma in thousands"            | ""
}

test "whatever an unclear comma was meant as, the advice says how to write that" {
  (line, name, amount) = each(
    ("Ann 1,75", "Ann", "1.75"),
    ("Ann,1,125", "Ann", "1.125"),
    ("Player 1,172", "Player 1", "172"),
    ("2019,172", "2019", "172"),
    ("Ann 1,200", "Ann", "1,200"),
    ("Ann $250,000", "Ann", "250,000"),
    ("1,200", "Guest 1", "1,200"),
  )
  (before, after) = line.cut_last(',')
  message = said_of(line)[0]
  advised = Remedy.all.filter(remedy => message.contains(remedy.advice))
  expect advised.any(remedy => {
    mended = TypedList { lines: "{before}{remedy.comma_becomes}{after else ""}" }
    list = typed_list.try_read(mended) else return false
    list.guests[0].name == name and list.amount(list.guests[0].value) == amount
  })
}

test "a doubtful line is named, with advice that mends it" {
  (line, advice, mended, first_guest) = each(
    ("Flat 2 30", "a comma and a space after the name", "Flat 2, 30", ("Flat 2", 30)),
    ("Lee, R2D2 96", "a comma and a space after the name", "Lee, R2D2, 96", ("Lee, R2D2", 96)),
    ("Ann 5 ft 10", "one plain number", "Ann 70", ("Ann", 70)),
    ("Ann 1 200", "one plain number", "Ann 1200", ("Ann", 1200)),
    ("Ann 170, Bo 180", "Give each guest a line", "Ann 170\nBo 180", ("Ann", 170)),
    ("Ann, 170, F, 65", "just one name and one number", "Ann, 170", ("Ann", 170)),
    ("- 5", "Join it to the number", "-5", ("Guest 1", -5)),
    ("Di, - 5", "take it out", "Di, 5", ("Di", 5)),
  )
  [message] = said_of("\n{line}") else panic("there's one problem")
  expect message.starts_with("Line 2, “{line}”, ") and message.contains(advice)
  guest = typed_list.read(TypedList { lines: mended }).guests[0]
  expect (guest.name[..], Int(guest.value)) == first_guest
}
