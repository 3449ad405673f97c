import json
import random
import test_tabs { BrowserTab, css, open_tab }
import ./guest_list { Sheet }
import ./helpers { class_sheet, guests_who_are, open_list, open_survey, paste_survey, text_of }

with test_tabs

test "a pasted sheet's questions are offered, and the first one opens" {
  tab = paste_survey(class_sheet)
  expect tab.value("Column of names") == "1"
  expect text_of(tab, ".offer") == "Height (cm) 7 answers | Commute (min) 7 answers"
  expect tab.count(css(".offer :checked")) == 2
  expect text_of(tab, ".check") == "9 rows and 2 questions."

  tab.click("Open the doors")
  expect text_of(tab, ".list-title") == "Height (cm)"
  expect guests_who_are(tab, "spotted") == ["Hana, 1,700 cm"]
  tab.click("Skip to closing time")
  expect text_of(tab, ".head-count") == "6 inside (86%) + 1 outside (14%) = 7 (100%)"
  expect text_of(tab, ".plaque") == "157.52 | 172.48"
}

test "the picks are saved with the sheet" {
  tab = paste_survey(class_sheet)
  tab.click("Height (cm) 7 answers")
  tab.type("Column of names", "Email")
  tab.click("Open the doors")
  tab.reload()
  expect guests_who_are(tab, "spotted") == ["gus@example.org, 95.0 min"]

  tab.click("Edit your list")
  tab.type("Column of names", "None")
  tab.click("Open the doors")
  expect guests_who_are(tab, "spotted") == ["Guest 7, 95.0 min"]
}

test "the doors open only with a question ticked, and one that doesn't fit can't be" {
  tab = paste_survey("Name,A,B\nSam,1,999999999999\n,,\nSam,2,0.5\n,3,1")
  too_long = "B 3 answers, which need more than 12 digits when they all have as many decimals"
  expect tab.is_disabled(too_long) and not tab.is_checked(too_long)
  tab.click("A 3 answers")
  expect tab.is_disabled("Open the doors")
  expect text_of(tab, ".check") == "The doors open only with a question ticked."

  tab.click("A 3 answers")
  tab.click("Open the doors")
  expect guests_who_are(tab, "dancing") == ["Guest 3, 3", "Sam, 1", "Sam, 2"]
}

test "a sheet that's refused says why, and leaves the saved list alone" {
  (text, reason) = each(
    (Text("Name,Height\nLee, Ann,170"), "Line 2 has 3 cells, under 2 headings."),
    (Text("Name,Height\n\"Ann,170"), "Line 2 has a badly closed quote."),
    (Text("Name,Height"), "This sheet has only headings."),
    (Text("Name,Height\nAnn,tall"), "No column has an answer."),
    ("Height\n" + "170\n".repeat(201), "The club holds 200, and this sheet has 201 rows."),
    ("A,".repeat(30) + "A\n1", "A sheet can have 30 columns, and this one has 31."),
  )
  tab = open_list("Ann 1\nBo 2")
  saved = tab.stored(:local, "own-list")
  tab.click("Edit your list")
  tab.click("A survey sheet")
  tab.type("Headings and rows", text)
  expect text_of(tab, ".check.refused").starts_with(reason)
  expect tab.is_disabled("Open the doors")

  tab.reload()
  expect tab.stored(:local, "own-list") == saved
  expect guests_who_are(tab, "dancing") == ["Ann, 1", "Bo, 2"]
}

fn towns(ben: Str, di: Str) -> Text {
  "Name\tHeight\tTown\nAda\t160\tLeeds\nBen\t162\t{ben}\nCy\t164\tYork\nDi\t166\t{di}\nEd\t168\tHull"
}

const ditto_on_line_3 = "Line 3 has a double quote that stands alone. Write out what a ditto mark stands for. A quoted cell can't begin with what divides the cells, or with a line break."

test "a sheet with ditto marks is refused until they're written out" {
  tab = open_list("Ann 1\nBo 2")
  saved = tab.stored(:local, "own-list")
  tab.click("Edit your list")
  tab.click("A survey sheet")
  for text in [towns("\"", "\""), "Name,Town,Class,Height\nAda,Leeds,B,160\nBen,\",\",162"] {
    tab.type("Headings and rows", text)
    expect text_of(tab, ".check") == ditto_on_line_3
    expect tab.is_disabled("Open the doors") and tab.stored(:local, "own-list") == saved
  }

  tab.type("Headings and rows", towns("Leeds", "York"))
  tab.click("Open the doors")
  expect guests_who_are(tab, "dancing") == ["Ada, 160", "Ben, 162", "Cy, 164", "Di, 166", "Ed, 168"]
}

test "a saved survey with ditto marks is kept, and can be mended" {
  saved = json.encode(Sheet { lines: towns("\"", "\""), survey: Picks {} })
  tab = open_tab("/")
  tab.store(:local, "own-list", saved)
  tab.reload()
  expect tab.has_text(css(".toasts"), "Edit your list to mend it.")
  tab.click("Edit your list")
  tab.click("Copy the saved list")
  expect tab.value("Headings and rows") == towns("\"", "\"")
  expect text_of(tab, ".check") == ditto_on_line_3
  expect tab.stored(:local, "own-list") == saved
}

test "other quoted cells aren't taken for ditto marks" {
  tab = open_survey(
    "Name,Height\n\"Lee, Cleo\",160\n\"Two\nlines\",162\n\"\",164\n\"\"\"Jo\"\"\",166\nEd,5'10\""
  )
  expect guests_who_are(tab, "dancing")
    == ["\"Jo\", 166", "Guest 3, 164", "Lee, Cleo, 160", "Two lines, 162"]
  expect text_of(tab, ".absentees li") == "Ed wrote “5'10\"”"
}

test "a sheet whose only numbers were taken for names can still be opened" {
  tab = paste_survey("Letters in your name\n3\n5")
  expect tab.is_disabled("Open the doors")
  tab.type("Column of names", "None")
  tab.click("Open the doors")
  expect guests_who_are(tab, "dancing") == ["Guest 1, 3", "Guest 2, 5"]
}

test "a saved survey can be copied back, or replaced by a list" {
  tab = open_survey(class_sheet)
  tab.click("Edit your list")
  tab.click("A list")
  tab.type("Names and numbers", "")
  tab.click("Copy the saved list")
  expect tab.value("Headings and rows") == class_sheet

  tab.click("A list")
  tab.type("Names and numbers", "Ann 1")
  tab.click("Open the doors")
  tab.reload()
  expect guests_who_are(tab, "on_rope") == ["Ann, 1"]
}

test "a list and a draft from before there were surveys still open" {
  tab = open_tab("/")
  tab.store(:local, "own-list", `{"title":"Jumps","unit":"m","lines":"Ann 1\nBo 2"}`)
  tab.store(:local, "draft-list", `{"title":"Jumps","unit":"m","lines":"Ann 1\nBo"}`)
  tab.reload()
  expect guests_who_are(tab, "dancing") == ["Ann, 1 m", "Bo, 2 m"]
  tab.click("Edit your list")
  expect tab.value("Names and numbers") == "Ann 1\nBo"
}

const timed_sheet = "Time,Name,Id,Weight,Height\n9:01,Ann,x,60,160\n9:02,Bo,y,70,170"

fn paste_again(tab: BrowserTab, text: Str) {
  tab.click("Edit your list")
  tab.type("Headings and rows", text)
}

test "a pick follows its heading, wherever that column now stands" {
  (names, column, guests) =
    each(("Id", "2", "x, 160 | y, 170"), ("None", "", "Guest 1, 160 | Guest 2, 170"))
  tab = paste_survey(timed_sheet)
  tab.type("Column of names", names)
  tab.click("Weight 2 answers")
  tab.click("Open the doors")
  expect guests_who_are(tab, "dancing").join(" | ") == guests

  paste_again(tab, "Name,Id,Weight,Height\nAnn,x,60,160\nBo,y,70,170")
  tab.click("Open the doors")
  expect guests_who_are(tab, "dancing").join(" | ") == guests

  paste_again(tab, "Height,Age,Id,Weight,Name\n160,19,x,60,Ann\n170,20,y,70,Bo")
  expect tab.value("Column of names") == column
  expect text_of(tab, ".offer:has(:checked)") == "Height 2 answers | Age 2 answers"
  expect not tab.is_checked("Weight 2 answers")
  tab.click("Open the doors")
  expect guests_who_are(tab, "dancing").join(" | ") == guests

  paste_again(tab, "Pupil name,Shoe\nCy,38")
  tab.click("Open the doors")
  expect guests_who_are(tab, "on_rope") == ["Cy, 38"]
}

test "columns that share a heading are matched in order, from the left" {
  tab = paste_survey("Time,Name,Score,Score\n9:01,Ann,1,2")
  tab.click(css(".offer:first-of-type input"))
  tab.type("Headings and rows", "Name,Score,Score\nAnn,1,2")
  expect not tab.is_checked(css(".offer:first-of-type input"))
  expect tab.is_checked(css(".offer:last-of-type input"))
  tab.click("Open the doors")
  expect guests_who_are(tab, "on_rope") == ["Ann, 2"]
}

test "a pick of no names stays with the column that it turned down, as others come and go" {
  tab = paste_survey("Name,A,B\nAnn,1,2")
  tab.type("Column of names", "None")
  tab.type("Headings and rows", "Nickname,Name,A,B\nNan,Ann,1,2")
  tab.click("A 1 answer")
  tab.reload()
  tab.click("Enter your own")
  tab.type("Headings and rows", "Name,A,B\nAnn,1,2")
  tab.click("Open the doors")
  expect guests_who_are(tab, "on_rope") == ["Guest 1, 2"]
}

test "a look at “A list” changes no pick, even across a reload" {
  tab = paste_survey("Name,Id,A,B\nAnn,x,1,2\nBo,y,2,3")
  tab.click("A 2 answers")
  tab.type("Column of names", "Id")
  tab.click("Open the doors")
  tab.click("Edit your list")
  tab.click("A list")
  if each(false, true) {
    tab.reload()
    tab.click("Edit your list")
  }

  tab.click("A survey sheet")
  tab.click("Open the doors")
  expect guests_who_are(tab, "dancing") == ["x, 2", "y, 3"]
}

test "picks that an earlier version saved still hold" {
  (names, guest) = each(("1", "x, 2"), ("null", "Guest 1, 2"))
  picks = `{"headings":["Name","Id","A","B"],"names":` + names + `,"unticked":[2]}`
  sheet = `{"lines":"Name,Id,A,B\nAnn,x,1,2","survey":` + picks + "}"
  tab = open_tab("/")
  for key in ["own-list", "draft-list"] { tab.store(:local, key, sheet) }
  tab.reload()
  expect guests_who_are(tab, "on_rope") == [guest]

  tab.click("Edit your list")
  tab.click("A list")
  tab.click("A survey sheet")
  tab.type("Headings and rows", "A,B,Id,Name\n1,2,x,Ann")
  tab.click("Open the doors")
  expect guests_who_are(tab, "on_rope") == [guest]
}

test "picks that were set aside beside a list's draft still hold" {
  picks = `{"headings":["Nickname","Name","A","B"],"unticked":[2],"turned_down":1}`
  tab = open_tab("/")
  tab.store(:local, "draft-list", `{"lines":"A,B,Name\n1,2,Ann"}`)
  tab.store(:local, "draft-picks", picks)
  tab.reload()
  tab.click("Enter your own")
  tab.click("A survey sheet")
  tab.click("Open the doors")
  expect guests_who_are(tab, "on_rope") == ["Guest 1, 2"]
}

test "a survey is saved in the form that earlier versions read" {
  tab = open_survey("Name,A\nAnn,1")
  expect tab.stored(:local, "own-list")
    == `{"title":"","unit":"","lines":"Name,A\nAnn,1","survey":{"headings":[],"unticked":[]}}`
}

// README.md's rules for picks. It knows a column by a label such as "Score 2", for the second
// under that heading, and never by its place.
data Model { names: Text? = none, turned_down: Text? = none, unticked: List<Text> = [] }

fn labels_of(headings: [Text]) -> List<Text> {
  var seen = Map<Text, Int>(), labels = List<Text>()
  for heading in headings {
    seen.get_or_insert(heading, 0) += 1
    labels.push("{heading} {seen.get(heading) else 0}")
  }

  labels
}

fn suggestion(labels: [Text]) -> Text? { labels.first_where(it => it.contains("ame")) }

fn Model.under(self, labels: [Text]) -> Model {
  unticked = @unticked.filter(label => labels.has(label))
  if labels.any(label => label == @names or label == @turned_down) {
    return Model { ..self, unticked }
  }

  Model { names: suggestion(labels), unticked }
}

// Every cell is a number, so that every column but the names' is offered.
fn type_sheet(tab: BrowserTab, headings: [Text]) {
  tab.type("Headings and rows", headings.join(",") + "\n" + headings.map(_ => Text("1")).join(","))
}

type Action = paste | pick_names | pick_none | tick | look_at_list | copy_floor | reload | open

test "whatever is done in the editor, only a pick changes what was picked for a column" {
  set_time_limit(120s)
  var rng = random.new(each(0..12))
  var pool: List<Text> = ["Name", "Name", "Nickname", "Id", "Score", "Score"]
  var headings = copy pool, picked = Model {}
  tab = paste_survey("")
  type_sheet(tab, headings)
  for _ in 0..30 {
    labels = labels_of(headings)
    model = picked.under(labels)
    offered = labels.filter(label => label != model.names)
    names = labels.find_where(label => label == model.names)
    expect tab.value("Column of names") == if names is some(column) { "{column}" } else { "" }
    for i, label in offered {
      box = css(".offer:nth-of-type({i + 1}) input")
      expect (label, tab.is_checked(box)) == (label, not model.unticked.has(label))
    }

    match if rng.below(3) == 0 { Action.paste } else { Action.all[rng.below(Action.all.size)] } {
      :paste => {
        rng.shuffle(edit pool)
        headings = pool[rng.below(4)..]
        type_sheet(tab, headings)
      }
      :pick_names => if labels.find("Id 1") is some(column) and column != names {
        tab.type("Column of names", "Id")
        picked = Model { names: "Id 1", unticked: model.unticked }
      }
      :pick_none => if names is not none {
        tab.type("Column of names", "None")
        picked = Model { turned_down: suggestion(labels), unticked: model.unticked }
      }
      :tick => {
        i = rng.below(offered.size)
        tab.click(css(".offer:nth-of-type({i + 1}) input"))
        others = model.unticked.filter(label => label != offered[i])
        is_ticked = others == model.unticked
        picked = Model { ..model, unticked: if is_ticked { others + [offered[i]] } else { others } }
      }
      :look_at_list => {
        tab.click("A list")
        if rng.below(2) == 0 { reopen_editor(tab) }
        tab.click("A survey sheet")
      }
      :copy_floor => {
        tab.type("Headings and rows", "")
        tab.click("Copy the list on the floor")
        tab.click(if rng.below(2) == 0 { "A list" } else { "A survey sheet" })
        tab.click("A survey sheet")
        type_sheet(tab, headings)
      }
      :reload => reopen_editor(tab)
      :open => if tab.is_enabled("Open the doors") {
        tab.click("Open the doors")
        tab.click("Edit your list")
      }
    }
  }
}

fn reopen_editor(tab: BrowserTab) {
  tab.reload()
  tab.click(css(".list-bar .edit"))
}
