import test_tabs { css, open_tab, wait }
import ./helpers { enter, guests_who_are, open_list, text_of, try_what_if }

with test_tabs

test "each room shows its own working" {
  tab = open_tab("/")
  expect text_of(tab, ".working dt") == "Mean | SD | Ropes"
  expect text_of(tab, ".working dd") == "30.24 | 24.58 | −18.92 to 79.40"

  enter(tab, "median")
  expect text_of(tab, ".working dd") == "22 | 7 | 1 to 43"
  expect text_of(tab, ".narration")
    == "The ropes stand 3 median deviations from the median. Uma, Dev, Rosa and Milo are outside them."

  enter(tab, "quartiles")
  expect text_of(tab, ".working dt") == "Quartiles | IQR | Ropes"
  expect text_of(tab, ".working dd") == "16.5 and 34 | 17.5 | −9.75 to 60.25"
}

test "a class of 40 with a mean of 1.025 sees 1.03, as it would by hand" {
  tab = open_list("0\n".repeat(10) + "1\n".repeat(19) + "2\n".repeat(11))
  expect tab.texts(css(".working dd"))[0] == "1.03"
  expect tab.texts(css(".average"))[0] == "Average 1.03 before, 1.03 after"
}

test "the rooms keep the same hours" {
  tab = open_tab("/")
  tab.click("Step forward")
  expect text_of(tab, ".door-count") == "24 inside | 21 inside | 23 inside"
  tab.click("Skip to closing time")
  expect text_of(tab, ".door-count") == "19 inside | 20 inside | 21 inside"
}

test "a guest who is exactly on a rope stays" {
  tab = open_tab("/")
  enter(tab, "median")
  tab.click("Skip to closing time")
  expect text_of(tab, ".plaque") == "5 | 35"
  expect guests_who_are(tab, "on_rope") == ["Gus, 5 min", "Omar, 35 min"]
  expect tab.has_text(css(".narration"), "Gus and Omar are exactly on a rope, and may stay.")

  // The Mean Room's night is longer, and it's over too.
  enter(tab, "mean")
  expect text_of(tab, ".story h2") == "Round 6: closing time"
}

test "a browser sees a tie among twelve-digit numbers, and a miss by one" {
  tab = open_list("Ann -999999999998\nBo 0\nCy 999999999998")
  tab.type("Distance to the ropes", "10")
  expect guests_who_are(tab, "on_rope") == ["Ann, −999,999,999,998", "Cy, 999,999,999,998"]

  try_what_if(tab, "Cy", "999999999999")
  expect guests_who_are(tab, "spotted") == ["Cy, 999,999,999,999"]
  expect guests_who_are(tab, "on_rope").is_empty()
  expect text_of(tab, ".fates b") == "Out in round 1 | Stayed | Stayed"
}

test "a slider moves only its own room's ropes" {
  tab = open_tab("/")
  tab.type("Distance to the ropes", "37")
  expect text_of(tab, ".door-rule") == "mean ± 3.7 SD | median ± 3 MAD | quartiles ± 1.5 IQR"
  expect tab.has_text(css(".narration"), "Everyone is perfectly average.")
  enter(tab, "median")
  expect tab.value("Distance to the ropes") == "30"
}

test "moving to a room that has closed ends the playback" {
  tab = open_tab("/")
  tab.click("Start the night")
  wait(13s)
  enter(tab, "median")
  expect text_of(tab, ".story h2") == "Round 3: closing time"
  expect tab.is_visible("Replay")
}

test "when most guests are alike, the median's ropes close on them" {
  tab = open_tab("/")
  tab.click("Siblings")
  enter(tab, "median")
  expect text_of(tab, ".narration")
    == "The ropes stand 3 median deviations from the median. Cleo, Hana, Pia and 8 others are outside them. The MAD is zero, so only those at exactly 1 may stay."
  tab.click("Skip to closing time")
  expect tab.texts(css(".evening[data-room=median] .tag")).sorted()
    == ["3 guests · 0", "5 guests · 2", "Elif · 3", "Kofi · 4", "Omar · 7"]
}

test "each door's window shows its own room's guests" {
  tab = open_tab("/")
  spotted = ["mean", "median", "quartiles"].map(
    room => tab.count(css(".door[data-room={room}] [data-standing=spotted]"))
  )
  expect spotted == [1, 4, 2]
}
