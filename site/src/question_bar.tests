import test_tabs { css, wait }
import ./helpers {
  class_sheet, enter, guests_who_are, open_survey, sheet_of_ten, sum_line, text_of, try_what_if,
}

with test_tabs

test "those without an answer didn't come in, and are listed with what they wrote" {
  tab = open_survey(class_sheet)
  expect text_of(tab, ".turnout") == "7 came in (78%) + 2 didn't (22%) = 9 (100%)"
  expect text_of(tab, ".absentees li") == "Finn wrote “1.7 m” | Ivo gave no answer"
  expect tab.count(css(".guest")) == 7

  tab.click("Heights")
  expect tab.count(css(".turnout, .absentees")) == 0
}

test "the turnout is a share of the rows, and the head count a share of those who came in" {
  tab = open_survey(sheet_of_ten)
  expect text_of(tab, ".turnout") == "7 came in (70%) + 3 didn't (30%) = 10 (100%)"
  tab.click("Skip to closing time")
  expect text_of(tab, ".head-count") == "6 inside (86%) + 1 outside (14%) = 7 (100%)"
  expect text_of(tab, ".evening[data-room=mean] .survivors") == "6 of 7 stayed (86%)"
}

test "the turnout follows the question" {
  tab = open_survey("A,B\n1,1\n" + ",2\n".repeat(7))
  expect text_of(tab, ".turnout") == "1 came in (13%) + 7 didn't (87%) = 8 (100%)"
  tab.type("Question", "B")
  expect text_of(tab, ".turnout") == "8 came in (100%) + 0 didn't (0%) = 8 (100%)"
}

test "a survey's answers aren't converted or guessed" {
  tab = open_survey("Height (cm)\n5'10\"\n170-175\nabout 170\n170 mm\n170")
  expect text_of(tab, ".turnout") == "1 came in (20%) + 4 didn't (80%) = 5 (100%)"
  expect tab.texts(css(".absentees li")) == [
    "Guest 1 wrote “5'10\"”",
    "Guest 2 wrote “170-175”",
    "Guest 3 wrote “about 170”",
    "Guest 4 wrote “170 mm”",
  ]
}

test "switching questions starts the night over, and keeps the room and the followed guest" {
  tab = open_survey(class_sheet)
  tab.type("Follow a guest", "Gus")
  enter(tab, "median")
  tab.click("Skip to closing time")
  tab.type("Question", "Commute (min)")
  expect text_of(tab, ".story h2, .sign") == "Median Lounge | Round 1"
  expect tab.count(css(".hill")) == 0
  expect tab.value("What if") == "95.0"
  expect text_of(tab, ".absentees li") == "Lee, Cleo gave no answer | Ivo wrote “idk”"
  expect guests_who_are(tab, "spotted") == ["Gus, 95.0 min"]
  expect guests_who_are(tab, "dancing").has("Guest 5, 16.5 min")
  tab.click("Skip to closing time")
  expect text_of(tab, ".plaque") == "6.25 | 24.25"

  tab.reload()
  expect text_of(tab, ".list-title") == "Height (cm)"
}

test "the followed guest is the same row, and is let go if they didn't answer" {
  tab = open_survey("Name,A,B,C\nSam,,1,7\nSam,2,3,\nAnn,4,5,8")
  tab.type("Follow a guest", "Sam")
  tab.type("Question", "B")
  expect tab.value("What if") == "3"
  tab.type("Question", "C")
  expect tab.value("Follow a guest") == "" and tab.count(css(".trial")) == 0
}

test "switching questions drops what-ifs and stops the playback, but keeps the multiples" {
  tab = open_survey(class_sheet)
  tab.type("Distance to the ropes", "10")
  try_what_if(tab, "Hana", "172.5")
  tab.click("Start the night")
  tab.type("Question", "Commute (min)")
  wait(5s)
  expect text_of(tab, ".story h2, .reach b") == "Round 1 | 1 SD"
  tab.type("Question", "Height (cm)")
  expect tab.value("What if") == "1700" and tab.count(css(".put-back")) == 0
}

test "a heading that's too long for the wall is given in full above it" {
  heading = "How long does it take you to get to school on a rainy Monday in March? (min)"
  tab = open_survey("{heading}\n20")
  tab.resize(1280, 800)
  expect text_of(tab, ".whole-heading, .list-title") == heading
  tab.resize(360, 740)
  expect text_of(tab, ".whole-heading, .list-title") == "{heading} | {heading[..55]}…"
}

test "switching questions during a drag lets go, even if their lists are alike" {
  tab = open_survey("Name,A,A\nSam,,1\nSam,1,\nAnn,5,5\nBo,9,9")
  tab.finger_down(css(".guest[data-guest='1'] .handle"), 10.0, 10.0)
  tab.finger_move(css(".floor"), 300.0, 230.0)
  expect tab.count(css(".put-back")) == 1
  tab.press_in("Question", "down")
  tab.finger_move(css(".floor"), 200.0, 230.0)
  tab.finger_up()
  expect tab.value("Question") == "1" and tab.count(css(".put-back")) == 0
}

test "whatever is pressed, those who came in and those who didn't add up to the rows" {
  set_time_limit(120s)
  tab = open_survey(class_sheet)
  for _ in 0..8 {
    if tab.count(css(".turnout")) > 0 {
      (guests, absent) = (tab.count(css(".guest")), tab.count(css(".absentees li")))
      expect text_of(tab, ".turnout") == sum_line(guests, "came in", absent, "didn't")
    }

    tab.run_random_steps(6)
  }
}
