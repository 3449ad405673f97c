import test_tabs { css, open_tab, wait }
import ./helpers {
  class_sheet, copy_link, guests_who_are, open_as_friend, open_list, open_survey, text_of,
}

with test_tabs

test "a class enters its list, and finds it again after a reload" {
  tab = open_tab("/")
  tab.click("Enter your own")
  expect tab.is_disabled("Open the doors")
  tab.type("What was measured", "Long jump")
  tab.type("Unit", "m")
  tab.type("Names and numbers", "Ann 3.1\nBo 3.25\nCy 3\nDi 3.2\nEd 3.15\nFlo 6.5")
  expect text_of(tab, ".check") == "6 guests, from 3.00 to 6.50 m."
  tab.click("Open the doors")
  expect guests_who_are(tab, "spotted") == ["Flo, 6.50 m"]

  tab.reload()
  expect text_of(tab, ".list-title") == "Long jump (m)"
  tab.click("Heights")
  expect guests_who_are(tab, "spotted") == ["Cleo, 17 cm"]
  tab.click("Your list")
  expect guests_who_are(tab, "spotted") == ["Flo, 6.50 m"]
}

test "lines that can't be read are named, and keep the doors shut" {
  tab = open_tab("/")
  tab.click("Enter your own")
  tab.type("Names and numbers", "Ann 170\nBo tall\nCy 1,75")
  expect tab.texts(css(".check p")) == [
    "Line 2, “Bo tall”, doesn't end in a plain number. End it with one, such as 170 or -1.5, or take the line out.",
    "Line 3, “Cy 1,75”, has an unclear comma. Use a point for decimals, a comma and a space after a name, and no comma in thousands.",
  ]
  expect tab.is_disabled("Open the doors")

  tab.type("Names and numbers", "x\n".repeat(9))
  expect tab.texts(css(".check p"))[3..] == ["6 more lines have problems."]
}

test "someone who types 1,200 after a name is told to leave the comma out" {
  tab = open_tab("/")
  tab.click("Enter your own")
  tab.type("Names and numbers", "Ann 1,200")
  expect tab.has_text(css(".check"), "no comma in thousands")
}

test "a line that breaks several rules gets one message" {
  (line, start) = each(
    ("Ann 5 ft 1,200", "has an unclear comma."),
    ("Bo, 170, 65\t", "has more than one number. Keep just one name"),
    ("Flat 2 30\t", "ends in an empty cell."),
    ("Cy, 170, F 1 65", "has more than one number. Give each guest a line"),
  )
  tab = open_tab("/")
  tab.click("Enter your own")
  tab.paste("Names and numbers", line)
  expect tab.count(css(".check p")) == 1
  expect text_of(tab, ".check").starts_with("Line 1, “{line.trim()}”, {start}")
}

test "a pasted row with an empty cell is named" {
  tab = open_tab("/")
  tab.click("Enter your own")
  tab.paste("Names and numbers", "Student 6\t172\nStudent 7\t\n")
  expect text_of(tab, ".check")
    == "Line 2, “Student 7”, ends in an empty cell. Fill that in, or take out the tab before it."
}

test "each limit that a list breaks is explained" {
  tab = open_tab("/")
  tab.click("Enter your own")
  tab.paste("Names and numbers", "1\n".repeat(201))
  expect text_of(tab, ".check") == "The club holds 200, and this list has 201."
  tab.type("Names and numbers", "Ann 1000000000000\nBo, 1, 2")
  expect tab.texts(css(".check p")) == [
    "Line 1, “Ann 1000000000000”, has more than 12 digits, or more than 9 decimals. Round it, or use another unit.",
    "Line 2, “Bo, 1, 2”, has more than one number. Keep just one name and one number on each line.",
  ]
  tab.type("Names and numbers", "Ann 0.5\nBo 100000000000")
  expect text_of(tab, ".check")
    == "Line 2, “Bo 100000000000”, needs more than 12 digits, with as many decimals as the others have. Round those to fewer decimals."
  expect tab.is_disabled("Open the doors")
}

test "an unfinished edit is kept, and doesn't touch the saved list" {
  tab = open_list("Ann 1\nBo 2\nCy 3")
  tab.click("Edit your list")
  tab.type("Names and numbers", "Ann 1\nBo")
  tab.press("escape")
  tab.reload()
  expect text_of(tab, ".head-count") == "3 inside (100%) + 0 outside (0%) = 3 (100%)"
  tab.click("Edit your list")
  expect tab.value("Names and numbers") == "Ann 1\nBo"
}

test "an edit can be given up, and the saved list comes back as it was typed" {
  tab = open_list("Ann: 1.0\nBo: 2.0")
  tab.click("Edit your list")
  expect not tab.is_visible("Copy the saved list")
  tab.type("Names and numbers", "")
  tab.click("Not now")
  tab.click("Heights")
  tab.click("Edit your list")
  tab.click("Copy the saved list")
  expect tab.value("Names and numbers") == "Ann: 1.0\nBo: 2.0"
}

test "a saved list that's now refused isn't lost" {
  tab = open_tab("/")
  tab.store(:local, "own-list", `{"lines": "Ann 1\nBo tall"}`)
  tab.reload()
  expect tab.has_text(css(".toasts"), "Your saved list has a line that can't be read.")
  tab.click("Edit your list")
  tab.click("Copy the saved list")
  expect text_of(tab, ".check")
    == "Line 2, “Bo tall”, doesn't end in a plain number. End it with one, such as 170 or -1.5, or take the line out."
}

test "a saved list with doubtful lines can be copied and mended" {
  tab = open_tab("/")
  tab.store(:local, "own-list", `{"lines": "Ann, 170, F, 65\nFlat 2 30"}`)
  tab.reload()
  expect tab.has_text(css(".toasts"), "Your saved list has a line that can't be read.")
  tab.click("Edit your list")
  tab.click("Copy the saved list")
  expect tab.value("Names and numbers") == "Ann, 170, F, 65\nFlat 2 30"
  expect tab.texts(css(".check p")).map(message => Text(message[..6])) == ["Line 1", "Line 2"]

  tab.type("Names and numbers", "Ann, 170\nFlat 2, 30")
  tab.click("Open the doors")
  expect guests_who_are(tab, "dancing") == ["Ann, 170", "Flat 2, 30"]
}

test "a sample can be copied to edit" {
  tab = open_tab("/")
  tab.click("Savings")
  tab.click("Enter your own")
  tab.click("Copy the list on the floor")
  expect text_of(tab, ".check") == "22 guests, from −320 to 250,000 dollars."
}

test "a list that can't be saved still opens" {
  tab = open_tab("/")
  tab.set_storage_full(true)
  tab.click("Enter your own")
  tab.type("Names and numbers", "Ann 1\nBo 2")
  tab.click("Open the doors")
  expect text_of(tab, ".head-count") == "2 inside (100%) + 0 outside (0%) = 2 (100%)"
}

test "a new list stops the playback, and starts from the first round" {
  tab = open_tab("/")
  tab.click("Start the night")
  wait(5s)
  tab.click("Savings")
  wait(5s)
  expect text_of(tab, ".narration")
    == "The ropes stand 2 standard deviations from the mean. Pia is outside them."
}

test "a copy of a survey's floor is an ordinary list of that question's guests" {
  tab = open_survey(class_sheet.replace("Dev", "\"Dev, 7\""))
  tab.click("Edit your list")
  tab.type("Headings and rows", "")
  tab.click("Copy the list on the floor")
  expect (tab.value("What was measured"), tab.value("Unit")) == ("Height", "cm")
  expect tab.value("Names and numbers")
    == "Ada, 160\nBen, 162\nLee, Cleo, 164\n“Dev, 7”, 166\nGuest 5, 168\nGus, 170\nHana, 1700"
  expect text_of(tab, ".check") == "7 guests, from 160 to 1,700 cm."
}

test "a list's title and unit outlast a survey, and both kinds share the box" {
  sheet = "Name,Height (cm)\nAnn,160"
  tab = open_tab("/")
  tab.click("Enter your own")
  tab.type("What was measured", "Jumps")
  tab.type("Unit", "m")
  tab.click("A survey sheet")
  expect tab.is_focused("A survey sheet")
  tab.paste("Headings and rows", sheet)
  tab.click("Open the doors")
  expect text_of(tab, ".list-title") == "Height (cm)"

  tab.reload()
  tab.click("Edit your list")
  tab.click("A list")
  expect (tab.value("What was measured"), tab.value("Unit")) == ("Jumps", "m")
  expect tab.value("Names and numbers") == sheet
}

test "a name that came through a link is copied to the editor with no quotation marks" {
  tab = open_survey("Name,Height\n\"Room 4, 12\",160\nBen:,161")
  friend = open_as_friend(copy_link(tab))
  friend.click("Enter your own")
  friend.click("Copy the list on the floor")
  expect friend.value("Names and numbers") == "Room 4, 12, 160\nBen:, 161"
  expect friend.is_disabled("Open the doors")
}
