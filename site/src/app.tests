import test_tabs { css, open_tab }

with test_tabs

test "the night opens with the first outlier in the spotlight" {
  tab = open_tab("/")
  expect tab.count(css(".guest")) == 25
  expect tab.texts(css(".tag[data-standing=spotted]")) == ["Milo 120"]
  expect tab.texts(css(".plaque")) == ["−18.92", "79.40"]
}

test "a full house plays to the end" {
  tab = open_tab("/")
  tab.click("Enter your own")
  tab.paste(
    "Names and numbers",
    List.filled_by(200, i => "Student {i}, {(1.12.pow(F64(i))).to_fixed(1)}").join("\n"),
  )
  tab.click("Open the doors")
  for _ in 0..4 { tab.click("Step forward") }
  tab.click("Skip to closing time")
  for reach in 20..25 { tab.type("Distance to the ropes", "{reach}") }
}
