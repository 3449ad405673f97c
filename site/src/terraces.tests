import random
import test_tabs { BrowserTab, css, open_tab, wait }
import ./helpers { expect_whole_numbers, open_list, open_results, text_of, try_what_if }
import ./numbers

with test_tabs

fn number_at(tab: BrowserTab, selector: Str, attribute: Str) -> F64 {
  text = tab.attribute(css(selector), attribute) else panic("the attribute is there")
  first = (text.strip_prefix("translate(") else text[..]).cut(' ').0
  first.to_float() else panic("it's a number")
}

test "the terraces unfold at closing time, and stay for a replay" {
  tab = open_tab("/")
  expect tab.count(css(".hill")) == 0
  for _ in 0..10 { tab.click("Step forward") }
  expect tab.count(css(".hill")) == 3
  tab.click("Replay")
  expect tab.count(css(".hill")) == 3
  tab.click("Heights")
  expect tab.count(css(".hill")) == 0
}

test "each evening's terraces have its totals, its ropes and all its guests" {
  tab = open_results()
  expect text_of(tab, ".survivors")
    == "19 of 25 stayed (76%) | 20 of 25 stayed (80%) | 21 of 25 stayed (84%)"
  expect tab.texts(css(".average")) == [
    "Average 30.24 before, 21.26 after",
    "Average 30.24 before, 20.45 after",
    "Average 30.24 before, 21.48 after",
  ]
  expect text_of(tab, ".evening[data-room=mean] .count")
    == "1 out | 2 out | 1 out | 1 out | 1 out | 0 out"
  expect text_of(tab, ".evening[data-room=median] .span") == "1 to 43 | 5 to 35 | 5 to 35"
  expect tab.count(css(".climber")) == 75
  expect tab.count(css(".evening[data-room=quartiles] .roof .climber")) == 21
}

test "the share who stayed follows the multiple and the list" {
  tab = open_results()
  tab.type("Ropes in the Mean Room", "30")
  expect text_of(tab, ".evening[data-room=mean] .survivors") == "24 of 25 stayed (96%)"

  tab.type("Ropes in the Mean Room", "20")
  tab.click("Siblings")
  tab.click("Skip to closing time")
  expect text_of(tab, ".head-count") == "20 inside (87%) + 3 outside (13%) = 23 (100%)"
  expect text_of(tab, ".survivors")
    == "20 of 23 stayed (87%) | 12 of 23 stayed (52%) | 21 of 23 stayed (91%)"
}

test "a half is rounded the same way under the floor and on the terraces" {
  tab = open_list("Ann 100\n" + "Bo 2\n".repeat(7))
  tab.click("Skip to closing time")
  expect text_of(tab, ".head-count") == "7 inside (88%) + 1 outside (12%) = 8 (100%)"
  expect text_of(tab, ".evening[data-room=mean] .survivors") == "7 of 8 stayed (88%)"
}

test "a guest stands on the last slab that had room, and beside the first that didn't" {
  tab = open_results()
  hill = ".evening[data-room=mean]"
  rope = List.filled_by(2, i => {
    slab = "{hill} [data-round='{i + 2}'] .slab"
    number_at(tab, slab, "x") + number_at(tab, slab, "width")
  })

  // Uma's 50 is between round 3's rope at 43.83 and round 2's at 59.09.
  uma = number_at(tab, "{hill} [data-round='3'] .climber[data-tip='Uma, 50 min']", "transform")
  expect ((uma - rope[1]) / (rope[0] - rope[1]) - 0.404).abs() < 0.001
}

test "a slider rebuilds its terraces" {
  tab = open_results()
  tab.type("Ropes in the Median Lounge", "50")
  expect text_of(tab, ".evening[data-room=median] .count") == "3 out | 1 out | 0 out"
  expect text_of(tab, ".door-count") == "19 inside | 21 inside | 21 inside"
}

test "after a what-if, each guest is drawn once in each room, at the round in the download" {
  tab = open_results()
  try_what_if(tab, "Ada", "-90")
  tab.click("Download as CSV")
  rows = tab.downloads()[0].text().replace("\"", "").lines()[1..].map(line => Text(line))
  expect rows.size == 25 and rows[0] == "Ada,-90,Out in round 1,Out in round 1,Out in round 1"
  expect tab.count(css(".climber")) == 75

  for guest, row in rows {
    cells = row.split(',').list()
    for column, room in ["mean", "median", "quartiles"] {
      round = cells[2 + column].strip_prefix("Out in round ")
      level = if round is some(number) { "[data-round='{number}']" } else { ".roof" }
      climber = css(".evening[data-room={room}] {level} .climber[data-guest='{guest}']")
      expect tab.attribute(climber, "data-tip") == "{cells[0]}, {cells[1].replace("-", "−")} min"
    }
  }
}

fn named_in_round_1(tab: BrowserTab, room: Str) -> List<Text> {
  tags = tab.texts(css(".evening[data-room={room}] [data-round='1'] .tag"))
  tags.map(tag => Text(tag.cut_text(" · ").0)).sorted()
}

test "every leaver of a round of six or fewer is named" {
  tab = open_results()
  tab.resize(each(1280, 360), 800)
  expect named_in_round_1(tab, "median") == ["Dev", "Milo", "Rosa", "Uma"]
  tab.click("Savings")
  tab.click("Unfold the terraces")
  expect named_in_round_1(tab, "median") == ["Cleo", "Finn", "Hana", "Nia", "Pia", "Tess"]
  expect tab.count(css(".unnamed")) == 0
}

test "a round of six names leavers who share a value, and a larger one counts the unnamed" {
  (alike, tags, unnamed) = each((5, 6, ""), (6, 2, "6 unnamed"))
  tab = open_list("Far -50\n" + "Twin 50\n".repeat(alike) + "Bo 2\n".repeat(9))
  tab.click("Unfold the terraces")
  expect named_in_round_1(tab, "median").size == tags
  expect named_in_round_1(tab, "median").has("Far")
  expect text_of(tab, ".evening[data-room=median] .unnamed") == unnamed
}

// This measures what the browser drew, so it covers the font and the other texts too.
fn expect_clear_names(tab: BrowserTab) {
  wait(3s)
  for room in ["mean", "median", "quartiles"] {
    hill = ".evening[data-room={room}] .hill"
    frame = tab.bounding_box(css(hill))
    everything = tab.bounding_boxes(css("{hill} :is(text, .climber)"))
    for name in tab.bounding_boxes(css("{hill} .tag")) {
      expect everything.filter(box => box.overlaps(name)) == [name]
      expect frame.x <= name.x and name.x + name.width <= frame.x + frame.width
    }
  }
}

test "no name covers a guest or other text, in any sample" {
  set_time_limit(120s)
  tab = open_tab("/")
  tab.resize(each(1280, 360), 800)
  for sample in ["Commutes", "Heights", "Savings", "Siblings"] {
    tab.click(sample)
    tab.type("Follow a guest", "Cleo")
    tab.click("Unfold the terraces")
    expect_clear_names(tab)
  }
}

test "no long or wide name covers a guest or other text, in a small round or a large one" {
  set_time_limit(120s)
  names = ["W".repeat(90), "山田太郎".repeat(3), "Zoë 🕺🕺🕺", "Maximiliana Featherstonehaugh"]
  leavers =
    List.filled_by(each(6, 20), i => "{names[i % 4]}, {[-900, 40, 41][i % 3] * (1 + i / 4)}")
  tab = open_list(leavers.join("\n") + "\nBo 1\nBo 2\nBo 3".repeat(9))
  tab.resize(each(1280, 360), 800)
  tab.click("Unfold the terraces")
  expect named_in_round_1(tab, "median").size > 0
  expect_clear_names(tab)
}

fn rounds_that_run_on(tab: BrowserTab, end: Str) -> List<Int> {
  List
    .filled_by(8, round => round + 1)
    .filter(
      round => tab.count(css(".evening[data-room=mean] [data-round='{round}'] .runs-on.{end}")) > 0
    )
}

test "a slab that doesn't reach its rope is marked as running on, at that end" {
  tab = open_results()
  tab.resize(each(1280, 360), 800)
  expect tab.count(css(".runs-on")) == 0 and not tab.has_text(css(".lead"), "Arrows")

  tab.click("Savings")
  tab.click("Unfold the terraces")
  expect rounds_that_run_on(tab, "low") == [1, 2, 3, 4] and rounds_that_run_on(tab, "high") == []
  expect tab.has_text(css(".lead"), "Arrows")

  // The Heights' first lower rope is in the squeezed end, which is still on the number line.
  tab.click("Heights")
  tab.click("Unfold the terraces")
  expect rounds_that_run_on(tab, "low") == [] and rounds_that_run_on(tab, "high") == [1]
}

fn expect_readable_hills(tab: BrowserTab) {
  for room in ["mean", "median", "quartiles"] {
    expect_whole_numbers(tab, ".evening[data-room={room}] .hill", ".tick", "text, .climber, .slab")
  }
}

test "a number that doesn't fit is left off the number line, and the others stay" {
  set_time_limit(120s)
  (lines, shown) = each(
    ("2007\n2009" + "\n2008".repeat(5), "2,007 | 2,008 | 2,009"),
    (Text("3000\n4000\n5000\n6000\n24000"), "0 | "),
  )
  tab = open_list(lines)
  tab.set_reduced_motion(true)
  if tab.is_visible("Unfold the terraces") { tab.click("Unfold the terraces") }
  for width in [1280, 390, 360] {
    tab.resize(width, 800)
    expect text_of(tab, ".evening[data-room=mean] .tick").contains(shown)
    expect_readable_hills(tab)
  }
}

test "every number on the number line is whole, whatever the list's size, sign and decimals" {
  set_time_limit(120s)
  (width, seed) = each((360, 1), (360, 2), (1280, 3))
  var rng = random.new(seed)
  tab = open_list("0")
  tab.resize(width, 800)
  tab.set_reduced_motion(true)
  for _ in 0..8 {
    digits = 3 + rng.below(9)
    middle = (rng.below(19) - 9) * 10.pow(digits)
    (step, places) = (10.pow(rng.below(digits - 1)), 3 * rng.below(4))
    lines = List.filled_by(5, _ => numbers.write_plain(middle + step * rng.below(30), places))
    tab.click("Edit your list")
    tab.type("Names and numbers", lines.join("\n"))
    tab.click("Open the doors")
    if tab.is_visible("Unfold the terraces") { tab.click("Unfold the terraces") }
    expect_readable_hills(tab)
  }
}
