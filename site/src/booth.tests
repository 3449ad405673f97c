import test_tabs { css, open_tab, wait }
import ./helpers { guests_who_are, text_of }

with test_tabs

test "each step through the night moves the narration, the ropes and the head count" {
  tab = open_tab("/")
  expect text_of(tab, ".narration")
    == "The ropes stand 2 standard deviations from the mean. Milo is outside them."
  expect text_of(tab, ".head-count") == "25 inside (100%) + 0 outside (0%) = 25 (100%)"
  expect tab.is_disabled("Step back")

  tab.click("Step forward")
  expect guests_who_are(tab, "outside") == ["Milo, 120 min"]
  expect text_of(tab, ".head-count") == "24 inside (96%) + 1 outside (4%) = 25 (100%)"

  tab.click("Step forward")
  expect text_of(tab, ".story h2") == "Round 2"
  expect text_of(tab, ".plaque") == "−6.09 | 59.09"
  expect text_of(tab, ".working dd") == "26.5 | 16.30 | −6.09 to 59.09"
  expect guests_who_are(tab, "spotted") == ["Dev, 60 min", "Rosa, 75 min"]
  expect text_of(tab, ".narration")
    == "The ropes move. Dev and Rosa were fine a moment ago, and now look unusual."

  tab.click("Step forward")
  expect text_of(tab, ".head-count") == "22 inside (88%) + 3 outside (12%) = 25 (100%)"
  tab.click("Step back")
  expect guests_who_are(tab, "outside") == ["Milo, 120 min"]
}

test "at the door, the narrator and the working are still about the round that's ending" {
  tab = open_tab("/")
  for _ in 0..3 { tab.click("Step forward") }
  expect text_of(tab, ".narration")
    == "Dev and Rosa are shown the door. The ropes will be set again for those who are left."
  expect text_of(tab, ".working dd") == "26.5 | 16.30 | −6.09 to 59.09"
  expect text_of(tab, ".plaque") == "−6.09 | 59.09"
}

test "the night plays until a round removes nobody" {
  tab = open_tab("/")
  tab.click("Start the night")
  wait(17s)
  expect text_of(tab, ".story h2") == "Round 5"
  wait(2s)
  expect text_of(tab, ".story h2") == "Round 6: closing time"
  expect text_of(tab, ".narration")
    == "Nobody is outside the ropes, so the bouncer is done. 19 of 25 are perfectly average."
  expect text_of(tab, ".head-count") == "19 inside (76%) + 6 outside (24%) = 25 (100%)"
  expect tab.is_disabled("Step forward")

  tab.click("Replay")
  expect text_of(tab, ".head-count") == "25 inside (100%) + 0 outside (0%) = 25 (100%)"
  expect tab.is_visible("Pause")
}

test "a pause or a step stops the playback" {
  tab = open_tab("/")
  tab.click("Start the night")
  tab.click("Pause")
  wait(10s)
  expect text_of(tab, ".story h2") == "Round 1"

  tab.click("Go on")
  tab.click("Step forward")
  wait(10s)
  expect text_of(tab, ".head-count") == "22 inside (88%) + 3 outside (12%) = 25 (100%)"
}

test "the buttons and the story hold still as the head count changes" {
  set_time_limit(120s)
  tab = open_tab("/")
  tab.resize(each(360, 390, 1280), 800)
  before = (tab.bounding_box("Step forward").x, tab.bounding_box(css(".deck")).height)
  tab.click("Step forward")
  expect (tab.bounding_box("Step forward").x, tab.bounding_box(css(".deck")).height) == before
}
