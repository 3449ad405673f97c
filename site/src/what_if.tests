import test_tabs { BrowserTab, css, open_tab, wait }
import ./helpers {
  copy_link, enter, guests_who_are, open_as_friend, open_list, open_results, text_of, try_what_if,
  type_what_if,
}

with test_tabs

const milo = ".guest[data-guest='12']"

// Presses on Milo, and pulls him to the given tick of the number line without letting go.
fn pull_milo_to(tab: BrowserTab, tick: Str, from: Str = "120") {
  wait(2s)
  (x, y) = middle_of(tab, css("{milo} .handle"))
  distance = middle_of(tab, css(".tick text", text: tick)).0
    - middle_of(tab, css(".tick text", text: from)).0
  tab.point_at(css(".floor"), x, y)
  tab.pointer_down()
  tab.point_at(css(".floor"), x + distance, y)
}

// The middle of something on the floor, in the drawing's own coordinates.
fn middle_of(tab: BrowserTab, target: Str) -> (F64, F64) {
  (floor, box) = (tab.bounding_box(css(".floor")), tab.bounding_box(target))
  scale = 880.0 / floor.width
  ((box.x + box.width / 2.0 - floor.x) * scale, (box.y + box.height / 2.0 - floor.y) * scale)
}

test "dragging the outlier in takes away his neighbor's cover" {
  tab = open_tab("/")
  pull_milo_to(tab, "40")
  tab.pointer_up()
  expect tab.value("What if") == "40"
  expect text_of(tab, ".real") == "Really 120 min"
  expect guests_who_are(tab, "spotted") == ["Dev, 60 min", "Rosa, 75 min"]

  // Once he's been let go, he doesn't follow the pointer.
  tab.point_at(css(".floor"), 100.0, 200.0)
  expect tab.value("What if") == "40"
  tab.click("Put back 1 guest")
  expect guests_who_are(tab, "spotted") == ["Milo, 120 min"]
}

test "Escape calls off a drag" {
  tab = open_tab("/")
  pull_milo_to(tab, "60")
  expect tab.value("What if") == "60"
  tab.press("escape")
  tab.point_at(css(".floor"), 100.0, 200.0)
  tab.pointer_up()
  expect tab.value("What if") == "120"
}

test "a touch that the browser takes over puts the guest back" {
  tab = open_tab("/")
  tab.finger_down(css("{milo} .handle"), 10.0, 10.0)
  tab.finger_move(css(".floor"), 300.0, 230.0)
  expect tab.value("What if") != "120"
  tab.cancel_touch()
  expect tab.value("What if") == "120"
}

test "a click follows a guest without moving them" {
  tab = open_tab("/")
  tab.click(css(".guest[data-guest='8'] .handle"))
  expect text_of(tab, ".fates b") == "Out in round 4 | Out in round 2 | Stayed"
  expect tab.count(css(".put-back")) == 0
  tab.click("Siblings")
  expect tab.count(css(".fates")) == 0
}

test "a number can be tried from the keyboard, and the saved list is left alone" {
  tab = open_list("Ann 1.0\nBo 1.1\nCy 1.2\nDi 1.3\nEd 1.4")
  try_what_if(tab, "Ed", "1.6")
  expect text_of(tab, ".fates b") == "Stayed | Out in round 1 | Stayed"

  for mistake in ["1,55", "far", ""] {
    type_what_if(tab, mistake)
    expect tab.has_text(css(".toasts"), "Try a number like 1.4,")
    expect tab.value("What if") == "1.6"
  }

  tab.reload()
  tab.type("Follow a guest", "Ed")
  expect tab.value("What if") == "1.4"
}

test "taking hold of a guest pauses the night" {
  tab = open_tab("/")
  tab.click("Start the night")
  tab.click(css(".guest[data-guest='8'] .handle"))
  expect tab.is_visible("Go on")
}

test "a guest on the street can't be dragged" {
  tab = open_tab("/")
  tab.click("Step forward")
  wait(2s)
  tab.finger_down(css("{milo} .handle"), 10.0, 10.0)
  tab.finger_move(css(".floor"), 300.0, 230.0)
  tab.finger_up()
  expect tab.value("What if") == "120"
}

test "the table and a copy for the editor have a what-if's number" {
  tab = open_results()
  try_what_if(tab, "Milo", "500")
  expect tab.texts(css(".ledger td"))[..2] == ["Milo", "500 min"]

  tab.click("Enter your own")
  tab.click("Copy the list on the floor")
  expect text_of(tab, ".check") == "25 guests, from 5 to 500 min."
}

const five_guests = "Ada 1\nBen 2\nCleo 3\nDev 4\nElif 5"

// The numbers in the table, from the lowest to the highest.
fn table_values(tab: BrowserTab) -> List<Text> {
  tab.texts(css(".ledger td:nth-child(2)")).sorted()
}

test "6 stays on the rope, and 6.01 leaves" {
  tab = open_list(five_guests)
  enter(tab, "median")
  try_what_if(tab, "Elif", "6")
  expect text_of(tab, ".plaque") == "0 | 6"
  expect guests_who_are(tab, "on_rope") == ["Elif, 6"]
  expect text_of(tab, ".fates b") == "Stayed | Stayed | Stayed"

  try_what_if(tab, "Elif", "6.01")
  expect text_of(tab, ".fates b") == "Stayed | Out in round 1 | Stayed"
  expect guests_who_are(tab, "spotted") == ["Elif, 6.01"]
  tab.click("Skip to closing time")
  expect text_of(tab, ".plaque") == "−0.50 | 5.50"
  expect text_of(tab, ".real") == "Really 5"
  expect table_values(tab) == ["1.00", "2.00", "3.00", "4.00", "6.01"]

  // Ada is written with more decimals, but she hasn't been moved.
  tab.type("Follow a guest", "Ada")
  expect tab.count(css(".real")) == 0
  tab.click("Put back 1 guest")
  expect table_values(tab) == ["1", "2", "3", "4", "5"]
}

test "a finer number reaches a link, the download and the editor, but not the saved list" {
  tab = open_list(five_guests)
  saved = tab.stored(:local, "own-list") else panic("the list was saved")
  try_what_if(tab, "Elif", "6.01")

  friend = open_as_friend(copy_link(tab))
  expect table_values(friend) == ["1.00", "2.00", "3.00", "4.00", "6.01"]

  tab.click("Download as CSV")
  expect tab.downloads()[0].text().lines()[5] == "Elif,6.01,Stayed,Out in round 1,Stayed"

  tab.click("Edit your list")
  tab.type("Names and numbers", "")
  tab.click("Copy the list on the floor")
  expect tab.value("Names and numbers") == "Ada, 1.00\nBen, 2.00\nCleo, 3.00\nDev, 4.00\nElif, 6.01"
  expect tab.stored(:local, "own-list") == saved
}

test "a number that passes a limit is refused for that limit, and changes nothing" {
  (lines, number, limit) = each(
    ("Ada 1\nBen 999999999999", "1.5", "more than 12 digits"),
    (five_guests, "1000000000000", "more than 12 digits"),
    (five_guests, "1.0000000001", "more than 9 decimals"),
  )
  tab = open_list(lines)
  before = table_values(tab)
  try_what_if(tab, "Ada", number)
  expect tab.has_text(css(".toasts"), limit)
  expect tab.value("What if") == "1" and table_values(tab) == before
  expect tab.count(css(".put-back")) == 0
}

test "decimals last only while a what-if needs them" {
  tab = open_list("Ann 1.70\nBo 1.80")
  expect table_values(tab) == ["1.7", "1.8"]
  try_what_if(tab, "Ann", "1.75")
  try_what_if(tab, "Bo", "1.000000001")
  expect table_values(tab) == ["1.000000001", "1.750000000"]
  try_what_if(tab, "Bo", "5000")
  expect table_values(tab) == ["1.75", "5,000.00"]
  tab.click("Put back 2 guests")
  expect table_values(tab) == ["1.7", "1.8"]
}

test "a guest whose digits are the same as before has still been moved" {
  tab = open_list(five_guests)
  try_what_if(tab, "Elif", "0.5")
  expect text_of(tab, ".real") == "Really 5" and tab.is_visible("Put back 1 guest")
  try_what_if(tab, "Elif", "5")
  expect table_values(tab) == ["1", "2", "3", "4", "5"] and tab.count(css(".put-back")) == 0
}

test "a drag goes by the number line after a finer what-if" {
  tab = open_tab("/")
  try_what_if(tab, "Ada", "20.5")
  pull_milo_to(tab, "40.0", from: "120.0")
  tab.pointer_up()
  expect tab.value("What if") == "40.0"
  expect tab.is_visible("Put back 2 guests")
}

test "dragging a finer number to a whole one gives the list its own decimals again" {
  tab = open_tab("/")
  try_what_if(tab, "Milo", "120.1")
  pull_milo_to(tab, "40.0", from: "120.0")
  expect tab.value("What if") == "40.1"

  // A tenth of a minute is about half a pixel.
  wait(1s)
  (x, y) = middle_of(tab, css("{milo} .handle"))
  tab.point_at(css(".floor"), x - 0.5, y)
  expect tab.value("What if") == "40.0"
  tab.pointer_up()
  expect tab.value("What if") == "40"
}

test "a what-if that's still being typed is taken before a drag begins" {
  tab = open_tab("/")
  tab.type("Follow a guest", "Milo")
  tab.type("What if", "120.25")
  pull_milo_to(tab, "40")
  expect tab.value("What if").to_float()?.round() == 40.0
  tab.press("escape")
  expect tab.value("What if") == "120.25"
}

test "a finer number that's typed during a drag ends the drag" {
  tab = open_tab("/")
  pull_milo_to(tab, "40")
  type_what_if(tab, "40.25")
  tab.point_at(css(".floor"), 100.0, 200.0)
  tab.press("escape")
  tab.pointer_up()
  expect tab.value("What if") == "40.25"
}
