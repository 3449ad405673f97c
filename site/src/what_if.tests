import test_tabs { BrowserTab, css, open_tab, wait }
import ./helpers { guests_who_are, open_list, open_results, text_of }

with test_tabs

const milo = ".guest[data-guest='12']"

// Presses on Milo, and pulls him to the given tick of the number line without letting go.
fn pull_milo_to(tab: BrowserTab, tick: Str) {
  wait(2s)
  (x, y) = middle_of(tab, css("{milo} .handle"))
  distance = middle_of(tab, css(".tick text", text: tick)).0
    - middle_of(tab, css(".tick text", text: "120")).0
  tab.point_at(css(".floor"), x, y)
  tab.pointer_down()
  tab.point_at(css(".floor"), x + distance, y)
}

// The middle of something on the floor, in the drawing's own coordinates.
fn middle_of(tab: BrowserTab, target: Str) -> (F64, F64) {
  (floor, box) = (tab.bounding_box(css(".floor")), tab.bounding_box(target))
  scale = 880.0 / floor.width
  ((box.x + box.width / 2.0 - floor.x) * scale, (box.y + box.height / 2.0 - floor.y) * scale)
}

test "dragging the outlier in takes away his neighbor's cover" {
  tab = open_tab("/")
  pull_milo_to(tab, "40")
  tab.pointer_up()
  expect tab.value("What if") == "40"
  expect text_of(tab, ".real") == "Really 120 min"
  expect guests_who_are(tab, "spotted") == ["Dev, 60 min", "Rosa, 75 min"]

  // Once he's been let go, he doesn't follow the pointer.
  tab.point_at(css(".floor"), 100.0, 200.0)
  expect tab.value("What if") == "40"
  tab.click("Put back 1 guest")
  expect guests_who_are(tab, "spotted") == ["Milo, 120 min"]
}

test "Escape calls off a drag" {
  tab = open_tab("/")
  pull_milo_to(tab, "60")
  expect tab.value("What if") == "60"
  tab.press("escape")
  tab.point_at(css(".floor"), 100.0, 200.0)
  tab.pointer_up()
  expect tab.value("What if") == "120"
}

test "a touch that the browser takes over puts the guest back" {
  tab = open_tab("/")
  tab.finger_down(css("{milo} .handle"), 10.0, 10.0)
  tab.finger_move(css(".floor"), 300.0, 230.0)
  expect tab.value("What if") != "120"
  tab.cancel_touch()
  expect tab.value("What if") == "120"
}

test "a click follows a guest without moving them" {
  tab = open_tab("/")
  tab.click(css(".guest[data-guest='8'] .handle"))
  expect text_of(tab, ".fates b") == "Out in round 4 | Out in round 2 | Stayed"
  expect tab.count(css(".put-back")) == 0
  tab.click("Siblings")
  expect tab.count(css(".fates")) == 0
}

test "a number can be tried from the keyboard, and the saved list is left alone" {
  tab = open_list("Ann 1.0\nBo 1.1\nCy 1.2\nDi 1.3\nEd 1.4")
  tab.type("Follow a guest", "Ed")
  tab.type("What if", "1.6")
  tab.press("enter")
  expect text_of(tab, ".fates b") == "Stayed | Out in round 1 | Stayed"

  for mistake in ["1.55", "far", ""] {
    tab.type("What if", mistake)
    tab.press("enter")
    expect tab.has_text(css(".toasts"), "Try a number like 1.4,")
    expect tab.value("What if") == "1.6"
  }

  tab.reload()
  tab.type("Follow a guest", "Ed")
  expect tab.value("What if") == "1.4"
}

test "taking hold of a guest pauses the night" {
  tab = open_tab("/")
  tab.click("Start the night")
  tab.click(css(".guest[data-guest='8'] .handle"))
  expect tab.is_visible("Go on")
}

test "a guest on the street can't be dragged" {
  tab = open_tab("/")
  tab.click("Step forward")
  wait(2s)
  tab.finger_down(css("{milo} .handle"), 10.0, 10.0)
  tab.finger_move(css(".floor"), 300.0, 230.0)
  tab.finger_up()
  expect tab.value("What if") == "120"
}

test "the table and a copy for the editor have a what-if's number" {
  tab = open_results()
  tab.type("Follow a guest", "Milo")
  tab.type("What if", "500")
  tab.press("enter")
  expect tab.texts(css(".ledger td"))[..2] == ["Milo", "500 min"]

  tab.click("Enter your own")
  tab.click("Copy the list on the floor")
  expect text_of(tab, ".check") == "25 guests, from 5 to 500 min."
}
