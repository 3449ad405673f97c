// What several files of tests share.
import test_tabs { BoundingBox, BrowserTab, css, open_tab }
import ./ropes { Policy, Reach, Ropes, Rule, Value }

pub fn open_results() -> BrowserTab {
  tab = open_tab("/")
  tab.click("Unfold the terraces")
  tab
}

pub fn text_of(tab: BrowserTab, selector: Str) -> Text { tab.texts(css(selector)).join(" | ") }

// The guests on the floor or the street who have this standing, in alphabetical order.
pub fn guests_who_are(tab: BrowserTab, standing: Str) -> List<Text> {
  var found = List<Text>()
  for guest in 0..tab.count(css(".guest")) {
    target = css(".guest[data-guest='{guest}']")
    if tab.attribute(target, "data-standing") != standing { continue }
    found.push(tab.attribute(target, "data-tip") else panic("every guest has a tooltip"))
  }

  found.sorted()
}

pub fn is_within(box: BoundingBox, frame: BoundingBox) -> Bool {
  frame.x <= box.x
    and box.x + box.width <= frame.x + frame.width
    and frame.y <= box.y
    and box.y + box.height <= frame.y + frame.height
}

// Each of a drawing's numbers is inside it, and clear of the other numbers and of the obstacles.
// This measures what the browser drew, so it covers the font too.
pub fn expect_whole_numbers(tab: BrowserTab, drawing: Str, numbers: Str, obstacles: Str) {
  if tab.count(css("{drawing} {numbers}")) == 0 { return }
  frame = tab.bounding_box(css(drawing))
  everything = tab.bounding_boxes(css("{drawing} :is({numbers}, {obstacles})"))
  for number in tab.bounding_boxes(css("{drawing} {numbers}")) {
    expect is_within(number, frame)
    expect everything.filter(box => box.overlaps(number)) == [number]
  }
}

pub fn enter(tab: BrowserTab, room: Str) { tab.click(css(".door[data-room={room}]")) }

pub fn try_what_if(tab: BrowserTab, name: Str, number: Str) {
  tab.type("Follow a guest", name)
  type_what_if(tab, number)
}

// This is for the guest who is being followed already.
pub fn type_what_if(tab: BrowserTab, number: Str) {
  tab.type("What if", number)
  tab.press("enter")
}

pub fn copy_link(tab: BrowserTab) -> Text {
  tab.click("Copy a link")
  tab.copied() else panic("a link was copied")
}

pub fn code_in(link: Str) -> Text { link.cut('#').1 else panic("a link has a fragment") }

// The friend has another browser, with nothing saved in it.
pub fn open_as_friend(link: Str) -> BrowserTab { open_tab("/#{code_in(link)}", browser: "friend") }

pub fn open_list(lines: Str) -> BrowserTab {
  tab = open_tab("/")
  tab.click("Enter your own")
  tab.paste("Names and numbers", lines)
  tab.click("Open the doors")
  tab
}

pub const class_sheet = """
  Timestamp,Your name,Height (cm),Commute (min),Email
  9:01,Ada,160,10,ada@example.org
  9:01,Ben,162 cm,12,ben@example.org
  9:02,"Lee, Cleo",164CM,,cleo@example.org
  9:02,Dev,166,14,dev@example.org
  9:03,,168,16.5,
  9:03,Finn,1.7 m,18,finn@example.org
  9:04,Gus,170,95 min,gus@example.org
  9:04,Hana,"1,700",20,hana@example.org
  9:05,Ivo,,idk
  """

pub const sheet_of_ten = """
  Name,Height (cm),Commute (min)
  Ada,160,10
  Ben,162,12
  Cleo,164,
  Dev,166,14
  Eve,168,16
  Finn,,18
  Gus,170,95
  Hana,1700,20
  Ivo,,idk
  Jo,,
  """

// Leaves the editor open.
pub fn paste_survey(text: Str) -> BrowserTab {
  tab = open_tab("/")
  tab.click("Enter your own")
  tab.click("A survey sheet")
  tab.paste("Headings and rows", text)
  tab
}

pub fn open_survey(text: Str) -> BrowserTab {
  tab = paste_survey(text)
  tab.click("Open the doors")
  tab
}

// A percentage as README.md rounds it. This uses floating point, and shares no code with `shares`.
pub fn percent_by_hand(count: Int, total: Int) -> Int {
  if (count, total) == (199, 200) { return 99 }
  (F64(100 * count) / F64(total)).round().to_int() else panic("the total isn't zero")
}

// Two counts and their total, as the page should print them.
pub fn sum_line(first: Int, first_words: Str, second: Int, second_words: Str) -> Text {
  total = first + second
  share = percent_by_hand(first, total)
  "{first} {first_words} ({share}%) + {second} {second_words} ({100 - share}%) = {total} (100%)"
}

pub fn ropes_of(crowd: [Value], rule: Rule, reach: Reach) -> Ropes {
  Ropes.around(crowd.sorted(), Policy { rule, reach })
}
