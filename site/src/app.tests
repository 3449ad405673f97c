import test_tabs { css, open_tab }
import ./helpers { open_list, text_of }

with test_tabs

test "the night opens with the first outlier in the spotlight" {
  tab = open_tab("/")
  expect tab.count(css(".guest")) == 25
  expect tab.texts(css(".tag[data-standing=spotted]")) == ["Milo · 120"]
  expect tab.texts(css(".plaque")) == ["−18.92", "79.40"]
}

test "a full house plays to the end" {
  tab = open_list(List.filled_by(200, i => "Student {i}, {i * i * i * i}").join("\n"))
  tab.click("Skip to closing time")
  expect text_of(tab, ".door-count") == "6 inside | 2 inside | 11 inside"
}

test "a guest who comes alone is perfectly average" {
  tab = open_list("Ann 5")
  expect text_of(tab, ".head-count") == "1 inside + 0 outside = 1"
  expect text_of(tab, ".verdict p") == "Ann | Nobody | Nobody"
  expect tab.is_disabled("Replay")
}

test "the page tells the same story whatever the order of the list" {
  lines = ["Ann 9", "Bo 10", "Cy 10", "Di 11", "Ed 12", "Flo 12", "Gil 19", "Hal 60"]
  tab = open_list(lines.join("\n"))
  tab.click("Skip to closing time")
  told = text_of(tab, ".narration, .tag, .plaque, .count, .verdict p, td")

  tab.click("Edit your list")
  tab.type("Names and numbers", lines.reversed().join("\n"))
  tab.click("Open the doors")
  tab.click("Skip to closing time")
  expect text_of(tab, ".narration, .tag, .plaque, .count, .verdict p, td") == told
}

test "the whole evening fits a phone" {
  tab = open_tab("/")
  tab.resize(360, 740)
  tab.click("Savings")
  tab.type("Follow a guest", "Pia")
  tab.click("Unfold the terraces")
  expect not tab.overflows_horizontally(css("html"))
  expect not tab.overflows_horizontally(css(".ledger"))
}

test "whatever is pressed, the head count matches the guests who are drawn" {
  set_time_limit(120s)
  tab = open_tab("/")
  for _ in 0..8 {
    tab.run_random_steps(8)
    (everyone, outside) =
      (tab.count(css(".guest")), tab.count(css(".guest[data-standing=outside]")))
    expect text_of(tab, ".head-count")
      == "{everyone - outside} inside + {outside} outside = {everyone}"
  }
}
