import test_tabs { css, open_tab }

with test_tabs

test "the night opens with the first outlier in the spotlight" {
  tab = open_tab("/")
  expect tab.count(css(".guest")) == 25
  expect tab.texts(css(".tag[data-standing=spotted]")) == ["Milo 120"]
  expect tab.texts(css(".plaque")) == ["−18.92", "79.40"]
}
