import random
import test_tabs { BrowserTab, css }
import ./helpers {
  class_sheet, enter, open_survey, paste_survey, sheet_of_ten, text_of, try_what_if, type_what_if,
}
import ./model { model_exits }
import ./ropes { Rule, Value }

with test_tabs

fn open_class_results() -> BrowserTab {
  tab = open_survey(class_sheet)
  tab.click("Unfold the terraces")
  tab
}

fn members(tab: BrowserTab) -> List<Text> {
  [1, 2, 3].map(group => text_of(tab, ".group:nth-child({group}) li"))
}

test "the three groups are counted and named, above each person's fates" {
  tab = open_class_results()
  expect text_of(tab, ".group b") == "4 | 2 | 3"
  expect members(tab) == ["Ada | Ben | Dev | Guest 5", "Gus | Hana", "Lee, Cleo | Finn | Ivo"]
  expect text_of(tab, ".by-question th") == "Guest | Height (cm) | Commute (min)"
  expect tab.texts(css(".by-question td")).chunks(3).map(row => row.join(" | "))[4..] == [
    "Guest 5 | Stayed | Stayed",
    "Finn | Didn't come in | Stayed",
    "Gus | Stayed | Out in round 1",
    "Hana | Out in round 1 | Stayed",
    "Ivo | Didn't come in | Didn't come in",
  ]
}

test "the rooms' groups name a few by value, and the questions' groups list all in the sheet's order" {
  tab = open_survey("Name,A,B\nEd,5,1\n\"Lee, Cleo\",4,2\nCy,3,3\nBo,2,4\nAl,1,5")
  expect text_of(tab, ".verdict p") == "Al, Bo, Cy and 2 others | Nobody | Nobody"
  expect members(tab) == ["Ed | Lee, Cleo | Cy | Bo | Al", "", ""]
  expect text_of(tab, ".group p") == "Nobody | Nobody"
}

test "a survey's groups and fates follow the multiples and any what-if" {
  tab = open_class_results()
  tab.type("Distance to the ropes", "30")
  expect text_of(tab, ".group b") == "6 | 0 | 3"
  tab.type("Distance to the ropes", "20")
  try_what_if(tab, "Hana", "172")
  expect text_of(tab, ".group b") == "5 | 1 | 3"

  tab.type("Question", "Commute (min)")
  type_what_if(tab, "-500")
  tab.click("Unfold the terraces")
  expect text_of(tab, ".by-question tbody tr:nth-child(8) td")
    == "Hana | Out in round 1 | Out in round 1"

  tab.type("Question", "Height (cm)")
  tab.click("Unfold the terraces")
  expect tab.value("What if") == "1700" and text_of(tab, ".group b") == "4 | 2 | 3"
}

test "the questions' groups are shares of the rows, and the rooms' groups are shares of the guests" {
  tab = open_survey(sheet_of_ten)
  tab.click("Unfold the terraces")
  expect text_of(tab, ".group .tally") == "4 (40%) | 2 (20%) | 4 (40%)"
  expect text_of(tab, ".verdict .tally") == "6 (86%) | 0 (0%) | 1 (14%)"

  try_what_if(tab, "Hana", "172")
  expect text_of(tab, ".head-count") == "7 inside (100%) + 0 outside (0%) = 7 (100%)"
  expect text_of(tab, ".group .tally") == "5 (50%) | 1 (10%) | 4 (40%)"
}

test "there's no table of fates by question for a list, or for a survey with one question" {
  tab = open_class_results()
  tab.click("Siblings")
  tab.click("Unfold the terraces")
  expect tab.count(css(".ledger")) == 1 and tab.count(css(".everything")) == 0

  tab.click("Edit your list")
  tab.click("Commute (min) 7 answers")
  tab.click("Open the doors")
  tab.click("Unfold the terraces")
  expect tab.count(css(".ledger")) == 1 and tab.count(css(".everything")) == 0
}

test "a smaller survey can take the place of one whose results are showing" {
  tab = open_survey("A,B,C\n1,1,1\n2,2,2\n3,3,3")
  tab.type("Question", "C")
  expect text_of(tab, ".group b") == "3 | 0 | 0"
  tab.click("Edit your list")
  tab.type("Headings and rows", "A,B\n1,1\n,2")
  tab.click("Open the doors")
  expect text_of(tab, ".group b") == "1 | 0 | 1"
}

test "in the watched room, every fate is the one that the textbook gives" {
  set_time_limit(120s)
  seed = each(0..9)
  room = Rule.all[seed % 3]
  var rng = random.new(seed)
  var answers = List<List<Value?>>()
  for row in 0..10 {
    answers.push(List<Value?>.filled_by(3, _ => {
      if row > 0 and rng.below(5) == 0 { none } else { 120 / (1 + rng.below(20)) }
    }))
  }

  var expected = List.filled_by(10, row => List<Text>.filled(3, "Didn't come in"))
  for column in 0..3 {
    values = answers.filter_map(row => row[column])
    var exits = model_exits(values, room, 15).reversed()
    for row in 0..10 {
      if answers[row][column] is none { continue }
      expected[row][column] = if exits.pop() is some(some(round)) {
        "Out in round {round + 1}"
      } else {
        "Stayed"
      }
    }
  }

  lines = answers.map(row => "x," + row.map(it => it.map(n => "{n}") else "").join(","))
  tab = open_survey("Name,A,B,C\n" + lines.join("\n"))
  tab.type("Question", ["A", "B", "C"][seed / 3])
  enter(tab, room.name)
  tab.type("Distance to the ropes", "15")
  if tab.is_enabled("Skip to closing time") { tab.click("Skip to closing time") }
  expect tab.texts(css(".outcome")) == expected.flat_map(row => row)

  stayed = expected.count(row => row.all(fate => fate == "Stayed"))
  out = expected.count(row => row.any(fate => fate.starts_with("Out")))
  expect text_of(tab, ".group b") == "{stayed} | {out} | {10 - stayed - out}"
  expect tab.texts(css(".group .tally"))
    == [stayed, out, 10 - stayed - out].map(count => "{count} ({10 * count}%)")
}

test "the largest sheet opens, and fits a phone" {
  set_time_limit(120s)
  headings = List.filled_by(29, i => "Q{i + 1}".pad_start(80, fill: 'w'))
  rows = List.filled_by(200, row => "Student {row + 1}" + ",{row + 1}".repeat(29))
  tab = paste_survey("Name,{headings.join(",")}\n{rows.join("\n")}")
  tab.resize(360, 740)
  expect not tab.overflows_horizontally(css(".editor"))
  tab.click("Open the doors")
  expect text_of(tab, ".group b") == "200 | 0 | 0" and tab.count(css(".group li")) == 200

  for heading in headings {
    tab.type("Question", heading)
    expect text_of(tab, ".whole-heading, .plaque") == "{heading} | −15.26 | 216.26"
  }

  expect not tab.overflows_horizontally(css("html"))
  expect tab.bounding_box("Question").width > 200.0
}
