import test_tabs { css, open_tab }
import ./grid
import ./guest_line { Origin }
import ./helpers {
  class_sheet, code_in, copy_link, guests_who_are, open_as_friend, open_list, open_survey, text_of,
  try_what_if,
}
import ./made_up { Surveyed, Typed, WhatIf }
import ./samples { Sample }
import ./survey { Picks, Survey }
import ./typed_list { TypedList }

test "an invitation reads back, unless it's been cut short" (sample: Sample, reach: Reach) {
  invitation = Invitation { list: sample.list(), reaches: [reach, 30, 15] }
  code = invitation.pack()
  expect unpack(code) == invitation
  expect unpack(code[..code.size - 4]) is none
}

test "any list reads back from its invitation, even after what-ifs" (
  typed: Typed,
  what_ifs: List<WhatIf>,
  reaches: (Reach, Reach, Reach),
  origin: Origin,
) {
  invitation = Invitation {
    list: made_up.after(typed.list(origin: origin), what_ifs),
    reaches: [reaches.0, reaches.1, reaches.2],
  }

  expect unpack(invitation.pack()) == invitation
}

test "a full house of the longest numbers reads back from its invitation" {
  lines = List.filled_by(200, i => "Student {i}, -999.999999{800 + i}").join("\n")
  invitation = Invitation { list: typed_list.read(TypedList { lines }), reaches: [10, 50, 15] }
  expect unpack(invitation.pack()) == invitation
}

test "an invitation that was made by hand has to keep the limits" {
  reaches = each("[20, 30]", "[20, 30, 0]", "[20, 30, 51]")
  expect unpack(codec.base64_url(`{"sheet": {"lines": "A 1"}, "reaches": ` + reaches + "}")) is none
}

test "an invitation's decimals can't round a number, or make it too long" {
  places = each(0, 2, 10, -1)
  start = `{"sheet": {"lines": "A 99999999999.5"}, "reaches": [20, 30, 15], "places": `
  expect unpack(codec.base64_url(start + "1}")) is not none
  expect unpack(codec.base64_url(start + "{places}}")) is none
}

test "a link that doesn't give its decimals still opens" {
  code = codec.base64_url(
    `{"sheet":{"title":"Jumps","unit":"m","lines":"Ann, 1.50\nBo, 2.25"},"reaches":[20,30,15]}`
  )
  list = unpack(code)?.list else panic("it can be read")
  expect list.values().map(value => list.amount(value)) == ["1.50 m", "2.25 m"]
}

test "a link whose names hold part of a cell still opens" {
  code = codec.base64_url(`{"sheet":{"lines":"Ann\t5 ft, 10\nBo, -, 5"},"reaches":[20,30,15]}`)
  expect unpack(code)?.list.values() == [10, 5]
}

// The page made this from "Ann, 170, F, 65", "Flat 2 30", "Bo - 5", "- 7" and "4\tDi\t4".
const early_link = "eyJzaGVldCI6eyJ0aXRsZSI6Ik91ciBsaXN0IiwidW5pdCI6IiIsImxpbmVzIjoiQW5uLCAxNzAsIEYsIDY1XG5GbGF0IDIsIDMwXG5CbyAtLCA1XG4tLCA3XG40XHREaSwgNCJ9LCJyZWFjaGVzIjpbMjAsMzAsMTVdLCJwbGFjZXMiOjB9"

test "a link from lines that are now refused opens as it did, and can be passed on" with test_tabs {
  guests: List<Text> = ["-, 7", "4\tDi, 4", "Ann, 170, F, 65", "Bo -, 5", "Flat 2, 30"]
  tab = open_tab("/#{early_link}")
  expect guests_who_are(tab, "dancing") == guests

  friend = open_as_friend(copy_link(tab))
  expect guests_who_are(friend, "dancing") == guests
}

test "a link has a what-if's numbers, and keeps a decimal that it left unused" with test_tabs {
  tab = open_list("Zoë \"Z\" 🕺 1.5\nBo 2\nCy 3")
  try_what_if(tab, "Zoë \"Z\" 🕺", "1")
  friend = open_as_friend(copy_link(tab))
  expect guests_who_are(friend, "dancing") == ["Bo, 2.0", "Cy, 3.0", "Zoë \"Z\" 🕺, 1.0"]
}

test "a link shows a friend the same night, and leaves their own list alone" with test_tabs {
  tab = open_tab("/", browser: "teacher")
  tab.click("Heights")
  tab.type("Distance to the ropes", "25")
  link = copy_link(tab)
  expect link.cut('#').0.ends_with("/") and not link.has('?')

  friend = open_list("Ann 1\nBo 2\nCy 9")
  friend.visit("/#{code_in(link)}")
  friend.reload()
  expect text_of(friend, ".list-title") == "Heights, with one typo (cm)"
  expect text_of(friend, ".reach b") == "2.5 SD"

  friend.click("Your list")
  friend.reload()
  expect text_of(friend, ".head-count") == "3 inside (100%) + 0 outside (0%) = 3 (100%)"
}

test "a damaged link says so" with test_tabs {
  tab = open_tab("/#eyJzaGVldCI6")
  expect tab.has_text(css(".toasts"), "That link's guest list can't be read.")
  expect text_of(tab, ".list-title") == "Time to get to class (min)"
}

test "any question reads back from its invitation" (surveyed: Surveyed, what_ifs: List<WhatIf>) {
  invitation = Invitation { list: made_up.after(surveyed.list(), what_ifs), reaches: [20, 30, 15] }
  expect unpack(invitation.pack()) == invitation
}

fn first_question(sheet: Str) -> Invitation {
  list = Survey(grid.read(sheet), Picks {}).questions()[0].list
  Invitation { list, reaches: [20, 30, 15] }
}

test "a question whose names no line could hold reads back from its invitation" {
  invitation =
    first_question("Name\tScore\n{each("Room 4, 12", "12 34", "Ann;", "=")}\t-1.5\nBo\t2")
  expect unpack(invitation.pack()) == invitation
}

test "an invitation that brings names has one for each guest" {
  start = `{"sheet": {"lines": "1\n2"}, "reaches": [20, 30, 15], "names": `
  expect unpack(codec.base64_url(start + `["A", "B"]}`)) is not none
  expect unpack(codec.base64_url(start + each(`["A"]}`, `["A", "B", "C"]}`))) is none
}

test "a link is the same whatever the other columns hold, and whoever didn't come in" (
  rows: [(i8?, i8); 6],
) {
  var whole = "Name,Height,Secret,Email\nAnn,1,0.125", bare = "Name,Height\nAnn,1"
  for row, (answer, secret) in rows {
    if answer is some(height) {
      whole.add("\nP{row},{height},{secret},p{secret}@example.org")
      bare.add("\nP{row},{height}")
    } else {
      whole.add("\nP{row},about {secret},{secret}")
    }
  }

  expect first_question(whole).pack() == first_question(bare).pack()
}

test "a survey's link is an ordinary list of the question's guests" with test_tabs {
  tab = open_survey(class_sheet)
  link = copy_link(tab)
  expect codec.from_base64(code_in(link))?.utf8_lossy()
    == `{"sheet":{"title":"Height","unit":"cm","lines":"Ada, 160\nBen, 162\nLee, Cleo, 164\nDev, 166\nGuest 5, 168\nGus, 170\nHana, 1700"},"reaches":[20,30,15],"places":0}`

  friend = open_as_friend(link)
  expect friend.count(css(".guest")) == 7 and friend.count(css(".turnout")) == 0
  expect guests_who_are(friend, "dancing")[3..]
    == ["Guest 5, 168 cm", "Gus, 170 cm", "Lee, Cleo, 164 cm"]
}
