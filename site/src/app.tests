import random
import test_tabs { BrowserTab, css, open_tab }
import ./helpers {
  enter, guests_who_are, open_list, percent_by_hand, sum_line, text_of, try_what_if,
}
import ./invitation { Invitation }
import ./model { model_exits }
import ./ropes { Reach, Rule, Value }
import ./typed_list { TypedList }

with test_tabs

test "the night opens with the first outlier in the spotlight" {
  tab = open_tab("/")
  expect tab.count(css(".guest")) == 25
  expect tab.texts(css(".tag[data-standing=spotted]")) == ["Milo · 120"]
  expect tab.texts(css(".plaque")) == ["−18.92", "79.40"]
}

// README.md walks a newcomer through these same steps.
test "the README's example runs as shown" {
  tab = open_list("Ada 10\nBen 11\nCleo 12\nDev 13\nElif 14\nFinn 15\nGus 16\nHana 21\nIvo 60")
  for (ropes, guest) in [("−12.23 | 50.46", "Ivo, 60"), ("7.07 | 20.93", "Hana, 21")] {
    expect text_of(tab, ".plaque") == ropes and guests_who_are(tab, "spotted") == [guest]
    tab.click("Step forward")
    tab.click("Step forward")
  }

  expect text_of(tab, ".story h2") == "Round 3: closing time"
  expect text_of(tab, ".plaque") == "8.68 | 17.32"
  expect tab.texts(css(".ledger td")).chunks(5).map(row => row.join(" | "))[..2] == [
    "Ivo | 60 | Out in round 1 | Out in round 1 | Out in round 1",
    "Hana | 21 | Out in round 2 | Out in round 1 | Stayed",
  ]
  expect text_of(tab, ".verdict .tally") == "7 (78%) | 1 (11%) | 1 (11%)"
  expect text_of(tab, ".verdict p") == "Ada, Ben, Cleo and 4 others | Hana | Ivo"
}

test "a full house plays to the end" {
  tab = open_list(List.filled_by(200, i => "Student {i}, {i * i * i * i}").join("\n"))
  tab.click("Skip to closing time")
  expect text_of(tab, ".door-count") == "6 inside | 2 inside | 11 inside"
}

test "a guest who comes alone is perfectly average" {
  tab = open_list("Ann 5")
  expect text_of(tab, ".head-count") == "1 inside (100%) + 0 outside (0%) = 1 (100%)"
  expect text_of(tab, ".verdict p") == "Ann | Nobody | Nobody"
  expect tab.is_disabled("Replay")
}

test "the page tells the same story whatever the order of the list" {
  lines = ["Ann 9", "Bo 10", "Cy 10", "Di 11", "Ed 12", "Flo 12", "Gil 19", "Hal 60"]
  tab = open_list(lines.join("\n"))
  tab.click("Skip to closing time")
  told = text_of(tab, ".narration, .tag, .plaque, .count, .verdict p, td")

  tab.click("Edit your list")
  tab.type("Names and numbers", lines.reversed().join("\n"))
  tab.click("Open the doors")
  tab.click("Skip to closing time")
  expect text_of(tab, ".narration, .tag, .plaque, .count, .verdict p, td") == told
}

// The proofs stop at the rules' answers. This follows those onto the page, from a link onward.
test "at every step, the page shows what the textbook gives" {
  set_time_limit(120s)
  seed = each(0..36)
  room = Rule.all[seed % 3]
  var rng = random.new(seed)
  values = List<Value>.filled_by(5 + rng.below(8), _ => 120 / (1 + rng.below(20)))
  reaches = List<Reach>.filled_by(3, _ => 10 + rng.below(16))
  lines = List.filled_by(values.size, guest => "G{guest}, {values[guest]}")
  list = typed_list.read(TypedList { lines: lines.join("\n") })
  exits = Rule.all.map(rule => model_exits(values, rule, reaches[Int(rule)]))
  own_exits = exits[Int(room)]
  last_round = own_exits.map(exit => (exit else -1) + 1).max() else panic("there are guests")

  tab = open_tab("/#{Invitation { list, reaches }.pack()}")
  enter(tab, room.name)
  for step in 0..2 * last_round {
    rounds_done = (step + 1) / 2
    outside = lines_where(lines, own_exits, exit => exit is some(round) and round < rounds_done)
    spotted = lines_where(lines, own_exits, exit => step % 2 == 0 and exit == step / 2)
    expect text_of(tab, ".story h2") == "Round {step / 2 + 1}"
    expect guests_who_are(tab, "outside") == outside and guests_who_are(tab, "spotted") == spotted
    expect text_of(tab, ".head-count")
      == sum_line(values.size - outside.size, "inside", outside.size, "outside")
    expect tab.texts(css(".door-count"))
      == exits.map(it => "{it.count(exit => (exit else rounds_done) >= rounds_done)} inside")
    tab.click("Step forward")
  }

  expect text_of(tab, ".story h2") == "Round {last_round + 1}: closing time"
  expect guests_who_are(tab, "outside") == lines_where(lines, own_exits, exit => exit is not none)
  expect tab.texts(css(".door-count")) == exits.map(it => "{it.count(exit => exit is none)} inside")

  stayed = exits.map(it => it.count(exit => exit is none))
  expect text_of(tab, ".head-count")
    == sum_line(stayed[Int(room)], "inside", values.size - stayed[Int(room)], "outside")
  expect tab.texts(css(".survivors")) == stayed.map(
    count => "{count} of {values.size} stayed ({percent_by_hand(count, values.size)}%)"
  )

  survived = List.filled_by(values.size, guest => exits.count(it => it[guest] is none))
  groups = [
    survived.count(n => n == 3),
    survived.count(n => n is 1 | 2),
    survived.count(n => n == 0),
  ]
  expect tab.texts(css(".verdict b")) == groups.map(count => "{count}")

  (first, first_two) =
    (percent_by_hand(groups[0], values.size), percent_by_hand(groups[0] + groups[1], values.size))
  expect text_of(tab, ".verdict .tally")
    == "{groups[0]} ({first}%) | {groups[1]} ({first_two - first}%) | {groups[2]} ({100 - first_two}%)"
}

fn lines_where(lines: [Text], exits: [Int?], is_wanted: fn(Int?) -> Bool) -> List<Text> {
  var found = List<Text>()
  for guest, line in lines {
    if is_wanted(exits[guest]) { found.push(line) }
  }

  found.sorted()
}

test "the whole evening fits a phone" {
  tab = open_tab("/")
  tab.resize(360, 740)
  tab.click("Savings")
  tab.type("Follow a guest", "Pia")
  tab.click("Unfold the terraces")
  expect not tab.overflows_horizontally(css("html"))
  expect not tab.overflows_horizontally(css(".ledger"))
}

test "a full house's percentages can all be read on a phone" {
  set_time_limit(120s)
  tab = open_list(List.filled_by(200, i => "Guest {i + 1}, {i + 1}").join("\n"))
  tab.resize(360, 740)
  expect text_of(tab, ".head-count") == "200 inside (100%) + 0 outside (0%) = 200 (100%)"
  expect overflowing(tab, ["html", ".stage", ".head-count", ".verdicts"]) == []
}

test "a guest who is known by an e-mail address doesn't push the buttons off a phone" {
  tab = open_list("maximiliana.featherstonehaugh@students.example.edu 100\n" + "Bo 2\n".repeat(7))
  tab.resize(360, 740)
  (button, stage) = (tab.bounding_box("Skip to closing time"), tab.bounding_box(css(".stage")))
  expect button.x + button.width < stage.x + stage.width
}

// A link can bring a longer title or unit than the editor allows. The table scrolls in its own box.
test "however long a list's words are, nothing is pushed out of sight" {
  set_time_limit(120s)
  word = "w".repeat(each(16, 60, 400))
  width = each(360, 1280)
  lines = "{word} 100\n" + "Bo 2\n".repeat(7)
  list = typed_list.read(TypedList { title: word, unit: word, lines })
  tab = open_tab("/#{Invitation { list, reaches: [20, 30, 15] }.pack()}")
  tab.resize(width, 740)
  try_what_if(tab, word, "99")
  expect overflowing(tab, ["html", ".stage", ".what-if"]) == []
  tab.click("Unfold the terraces")
  expect overflowing(tab, ["html", ".stage", ".verdicts"]) == []
}

fn overflowing(tab: BrowserTab, boxes: [Str]) -> List<Text> {
  boxes.filter(box => tab.overflows_horizontally(css(box))).map(box => Text(box))
}

test "whatever is pressed, the head count matches the guests who are drawn" {
  set_time_limit(120s)
  tab = open_tab("/")
  for _ in 0..8 {
    tab.run_random_steps(8)
    (everyone, outside) =
      (tab.count(css(".guest")), tab.count(css(".guest[data-standing=outside]")))
    expect text_of(tab, ".head-count") == sum_line(everyone - outside, "inside", outside, "outside")
  }
}
