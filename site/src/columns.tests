import test_tabs { css }
import ./helpers { class_sheet, guests_who_are, open_list, open_survey, paste_survey, text_of }

with test_tabs

test "a pasted sheet's questions are offered, and the first one opens" {
  tab = paste_survey(class_sheet)
  expect tab.value("Column of names") == "1"
  expect text_of(tab, ".offer") == "Height (cm) 7 answers | Commute (min) 7 answers"
  expect tab.count(css(".offer :checked")) == 2
  expect text_of(tab, ".check") == "9 rows and 2 questions."

  tab.click("Open the doors")
  expect text_of(tab, ".list-title") == "Height (cm)"
  expect guests_who_are(tab, "spotted") == ["Hana, 1,700 cm"]
  tab.click("Skip to closing time")
  expect text_of(tab, ".head-count") == "6 inside (86%) + 1 outside (14%) = 7 (100%)"
  expect text_of(tab, ".plaque") == "157.52 | 172.48"
}

test "the picks are saved with the sheet" {
  tab = paste_survey(class_sheet)
  tab.click("Height (cm) 7 answers")
  tab.type("Column of names", "Email")
  tab.click("Open the doors")
  tab.reload()
  expect guests_who_are(tab, "spotted") == ["gus@example.org, 95.0 min"]

  tab.click("Edit your list")
  tab.type("Column of names", "None")
  tab.click("Open the doors")
  expect guests_who_are(tab, "spotted") == ["Guest 7, 95.0 min"]
}

test "the doors open only with a question ticked, and one that doesn't fit can't be" {
  tab = paste_survey("Name,A,B\nSam,1,999999999999\n,,\nSam,2,0.5\n,3,1")
  too_long = "B 3 answers, which need more than 12 digits when they all have as many decimals"
  expect tab.is_disabled(too_long) and not tab.is_checked(too_long)
  tab.click("A 3 answers")
  expect tab.is_disabled("Open the doors")
  expect text_of(tab, ".check") == "The doors open only with a question ticked."

  tab.click("A 3 answers")
  tab.click("Open the doors")
  expect guests_who_are(tab, "dancing") == ["Guest 3, 3", "Sam, 1", "Sam, 2"]
}

test "a sheet that's refused says why, and leaves the saved list alone" {
  (text, reason) = each(
    (Text("Name,Height\nLee, Ann,170"), "Line 2 has 3 cells, under 2 headings."),
    (Text("Name,Height\n\"Ann,170"), "Line 2 has a badly closed quote."),
    (Text("Name,Height"), "This sheet has only headings."),
    (Text("Name,Height\nAnn,tall"), "No column has an answer."),
    ("Height\n" + "170\n".repeat(201), "The club holds 200, and this sheet has 201 rows."),
    ("A,".repeat(30) + "A\n1", "A sheet can have 30 columns, and this one has 31."),
  )
  tab = open_list("Ann 1\nBo 2")
  saved = tab.stored(:local, "own-list")
  tab.click("Edit your list")
  tab.click("A survey sheet")
  tab.type("Headings and rows", text)
  expect text_of(tab, ".check.refused").starts_with(reason)
  expect tab.is_disabled("Open the doors")

  tab.reload()
  expect tab.stored(:local, "own-list") == saved
  expect guests_who_are(tab, "dancing") == ["Ann, 1", "Bo, 2"]
}

test "a sheet whose only numbers were taken for names can still be opened" {
  tab = paste_survey("Letters in your name\n3\n5")
  expect tab.is_disabled("Open the doors")
  tab.type("Column of names", "None")
  tab.click("Open the doors")
  expect guests_who_are(tab, "dancing") == ["Guest 1, 3", "Guest 2, 5"]
}

test "a saved survey can be copied back, or replaced by a list" {
  tab = open_survey(class_sheet)
  tab.click("Edit your list")
  tab.click("A list")
  tab.type("Names and numbers", "")
  tab.click("Copy the saved list")
  expect tab.value("Headings and rows") == class_sheet

  tab.click("A list")
  tab.type("Names and numbers", "Ann 1")
  tab.click("Open the doors")
  tab.reload()
  expect guests_who_are(tab, "on_rope") == ["Ann, 1"]
}
