import test_tabs { BrowserTab, css, open_tab, wait }
import ./helpers { enter, expect_whole_numbers, guests_who_are, is_within, open_list, text_of }

with test_tabs

// The first number of a property in an element's inline style.
fn styled(tab: BrowserTab, selector: Str, property: Str) -> F64 {
  style = tab.attribute(css(selector), "style") else panic("the element has a style")
  rest = style.cut_text("{property}:").1 else panic("the style has that property")
  rest.trim().replace("px", " ").replace(";", " ").cut(' ').0.to_float() else panic("it's a number")
}

// Reads a place on the floor back as a value, by the number line.
fn value_at(tab: BrowserTab, x: F64) -> F64 {
  (zero, twenty) = (
    styled(tab, ".tick[data-value='0']", "translate"),
    styled(tab, ".tick[data-value='20']", "translate"),
  )
  20.0 * (x - zero) / (twenty - zero)
}

test "the ropes and the lit tiles stand at their values on the number line" {
  tab = open_tab("/")
  enter(tab, "median")
  carpet = styled(tab, ".carpet", "translate")
  places = [
    styled(tab, ".rope.low", "translate"),
    styled(tab, ".rope.high", "translate"),
    carpet,
    carpet + F64(tiles_across) * styled(tab, ".carpet", "scale"),
  ]
  expect places.map(x => value_at(tab, x).to_fixed(1)) == ["1.0", "43.0", "1.0", "43.0"]
}

const one_typo =
  "Ada 160\nBen 162\nCleo 164\nDev 166\nElif 168\nFinn 170\nGus 172\nHana 174\nIvo 176\nJuno 1700"

// The values at the two edges of the floor, going by its first and last ticks.
fn in_view(tab: BrowserTab) -> (F64, F64) {
  (first, last) =
    (tick_at(tab, ":nth-child(1 of .tick)"), tick_at(tab, ":nth-last-child(1 of .tick)"))
  per_pixel = (last.0 - first.0) / (last.1 - first.1)
  box = tab.attribute(css(".floor"), "viewBox") else panic("the floor has a size")
  width = box.words().list()[2].to_float() else panic("it's a number")
  (first.0 - first.1 * per_pixel, first.0 + (width - first.1) * per_pixel)
}

// A tick's value, and where it's drawn.
fn tick_at(tab: BrowserTab, which: Str) -> (F64, F64) {
  selector = ".floor > {which}"
  value = tab.attribute(css(selector), "data-value")?.to_float() else panic("a tick has a value")
  (value, styled(tab, selector, "translate"))
}

fn expect_close_view(tab: BrowserTab, low: F64, high: F64) {
  (left, right) = in_view(tab)
  expect left < low and high < right and right - left <= 3.0 * (high - low)
}

test "at closing time, the floor has closed in on the survivors" {
  tab = open_list(one_typo)
  tab.resize(each(360, 1280), 740)
  tab.click("Skip to closing time")
  wait(2s)
  expect text_of(tab, ".plaque") == "157.05 | 178.95"
  expect_close_view(tab, 157.05, 178.95)
}

test "the next guest is plainly beyond a rope, however the spotlight was reached" {
  set_time_limit(120s)
  tab = open_list("{one_typo}\nKofi 210")
  tab.resize(each(360, 1280), 740)
  for button in each(
    "Step forward, Step forward",
    "Start the night",
    "Skip to closing time, Step back, Step back",
  ).split_text(", ") {
    tab.click(button)
  }

  wait(if tab.is_visible("Pause") { 3.3s } else { 1.3s })

  expect text_of(tab, ".plaque") == "143.70 | 200.70"
  expect guests_who_are(tab, "spotted") == ["Kofi, 210"]
  expect_close_view(tab, 143.7, 210.0)
}

test "the floor closes in on the survivors in the Median Lounge and the Quartile Cellar" {
  tab = open_list(one_typo)
  tab.click("Skip to closing time")
  (room, low, high) = each(("median", 156.0, 180.0), ("quartiles", 148.0, 188.0))
  enter(tab, room)
  wait(2s)
  expect text_of(tab, ".plaque") == "{low.to_fixed(0)} | {high.to_fixed(0)}"
  expect_close_view(tab, low, high)
}

test "the ropes move from their old places before the view closes in" {
  tab = open_list(one_typo)
  is_played = each(true, false)
  tab.click(if is_played { "Start the night" } else { "Step forward" })
  wait(1.5s)
  (at_door, old_rope) = (in_view(tab), styled(tab, ".rope.high", "translate"))
  expect text_of(tab, ".plaque") == "−647.78 | 1,290.18"
  expect at_door.0 < -647.78 and 1290.18 < at_door.1

  if is_played { wait(600ms) } else { tab.click("Step forward") }
  expect text_of(tab, ".plaque") == "157.05 | 178.95"
  expect in_view(tab) == at_door and styled(tab, ".rope.high", "translate") < old_rope - 300.0

  wait(700ms)
  expect_close_view(tab, 157.05, 178.95)
}

test "the view holds still from a press to the end of the drag, and then closes in" {
  tab = open_list(one_typo)
  tab.click("Step forward")
  wait(2s)
  at_door = in_view(tab)
  tab.click("Step forward")
  tab.point_at(css(".guest[data-guest='4'] .handle"), 10.0, 10.0)
  tab.pointer_down()
  wait(2s)
  expect in_view(tab) == at_door

  tab.point_at(css(".floor"), 700.0, 230.0)
  wait(2s)
  expect in_view(tab) == at_door and tab.is_visible("Put back 1 guest")

  tab.press("escape")
  tab.pointer_up()
  wait(2s)
  expect_close_view(tab, 157.05, 178.95)
}

// This measures what the browser drew, so it covers the font too.
fn expect_readable_floor(tab: BrowserTab) {
  wait(2s)
  frame = tab.bounding_box(css(".floor"))
  plaques = tab.bounding_boxes(css(".rope > rect"))
  expect plaques[0].x + plaques[0].width <= plaques[1].x
  for i, figure in tab.bounding_boxes(css(".plaque")) {
    expect is_within(figure, plaques[i]) and is_within(figure, frame)
  }

  expect_whole_numbers(tab, ".floor", ".tick text", ".rope > rect")
}

test "both of the Savings' plaques can be read on a phone" {
  set_time_limit(120s)
  tab = open_tab("/")
  tab.resize(each(360, 390), 740)
  tab.click("Savings")
  for (room, figures) in [("median", "−252.5 | 782.5"), ("quartiles", "−790 | 1,690")] {
    enter(tab, room)
    expect text_of(tab, ".plaque") == figures
    expect_readable_floor(tab)
  }
}

test "plaques with long figures can be read at either edge" {
  set_time_limit(120s)
  (lines, figures) = each(
    ("89827689528\n10226902288\n10465173227", "9,750,360,410 | 11,179,986,044"),
    ("-89827689528\n-10226902288\n-10465173227", "−11,179,986,044 | −9,750,360,410"),
    ("-999.999999999\n-999.999999999\n999", "−999.999999999 | −999.999999999"),
  )
  tab = open_list(lines)
  enter(tab, "median")
  for width in [360, 390, 1280] {
    tab.resize(width, 740)
    expect text_of(tab, ".plaque") == figures
    expect_readable_floor(tab)
  }
}
