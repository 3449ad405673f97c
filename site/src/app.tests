import test_tabs { css, open_tab }
import ./helpers { open_list, text_of }

with test_tabs

test "the night opens with the first outlier in the spotlight" {
  tab = open_tab("/")
  expect tab.count(css(".guest")) == 25
  expect tab.texts(css(".tag[data-standing=spotted]")) == ["Milo · 120"]
  expect tab.texts(css(".plaque")) == ["−18.92", "79.40"]
}

test "a full house plays to the end" {
  tab = open_list(List.filled_by(200, i => "Student {i}, {i * i * i * i}").join("\n"))
  tab.click("Skip to closing time")
  expect text_of(tab, ".door-count") == "6 inside | 2 inside | 11 inside"
}
