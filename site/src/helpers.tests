import test_tabs { BrowserTab, css, open_tab }

pub fn open_results() -> BrowserTab {
  tab = open_tab("/")
  tab.click("Unfold the terraces")
  tab
}

pub fn text_of(tab: BrowserTab, selector: Str) -> Text { tab.texts(css(selector)).join(" | ") }

// The guests on the floor or the street who have this standing, in alphabetical order.
pub fn guests_who_are(tab: BrowserTab, standing: Str) -> List<Text> {
  var found = List<Text>()
  for guest in 0..tab.count(css(".guest")) {
    target = css(".guest[data-guest='{guest}']")
    if tab.attribute(target, "data-standing") != standing { continue }
    found.push(tab.attribute(target, "data-tip") else panic("every guest has a tooltip"))
  }

  found.sorted()
}

pub fn enter(tab: BrowserTab, room: Str) { tab.click(css(".door[data-room={room}]")) }

pub fn open_list(lines: Str) -> BrowserTab {
  tab = open_tab("/")
  tab.click("Enter your own")
  tab.paste("Names and numbers", lines)
  tab.click("Open the doors")
  tab
}
