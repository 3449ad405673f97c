// A survey's picks have to last through whatever else is done in the editor.
import random
import test_tabs { BrowserTab, css }
import ./helpers { guests_who_are, paste_survey, text_of }

with test_tabs

const timed_sheet = "Time,Name,Id,Weight,Height\n9:01,Ann,x,60,160\n9:02,Bo,y,70,170"

fn paste_again(tab: BrowserTab, text: Str) {
  tab.click("Edit your list")
  tab.type("Headings and rows", text)
}

test "a pick follows its heading, wherever that column now stands" {
  (names, column, guests) =
    each(("Id", "2", "x, 160 | y, 170"), ("None", "", "Guest 1, 160 | Guest 2, 170"))
  tab = paste_survey(timed_sheet)
  tab.type("Column of names", names)
  tab.click("Weight 2 answers")
  tab.click("Open the doors")
  expect guests_who_are(tab, "dancing").join(" | ") == guests

  paste_again(tab, "Name,Id,Weight,Height\nAnn,x,60,160\nBo,y,70,170")
  tab.click("Open the doors")
  expect guests_who_are(tab, "dancing").join(" | ") == guests

  paste_again(tab, "Height,Age,Id,Weight,Name\n160,19,x,60,Ann\n170,20,y,70,Bo")
  expect tab.value("Column of names") == column
  expect text_of(tab, ".offer:has(:checked)") == "Height 2 answers | Age 2 answers"
  expect not tab.is_checked("Weight 2 answers")
  tab.click("Open the doors")
  expect guests_who_are(tab, "dancing").join(" | ") == guests

  paste_again(tab, "Pupil name,Shoe\nCy,38")
  tab.click("Open the doors")
  expect guests_who_are(tab, "on_rope") == ["Cy, 38"]
}

test "columns that share a heading are matched in order, from the left" {
  tab = paste_survey("Time,Name,Score,Score\n9:01,Ann,1,2")
  tab.click(css(".offer:first-of-type input"))
  tab.type("Headings and rows", "Name,Score,Score\nAnn,1,2")
  expect not tab.is_checked(css(".offer:first-of-type input"))
  expect tab.is_checked(css(".offer:last-of-type input"))
  tab.click("Open the doors")
  expect guests_who_are(tab, "on_rope") == ["Ann, 2"]
}

test "a pick of no names stays with the column that it turned down, as others come and go" {
  tab = paste_survey("Name,A,B\nAnn,1,2")
  tab.type("Column of names", "None")
  tab.type("Headings and rows", "Nickname,Name,A,B\nNan,Ann,1,2")
  tab.click("A 1 answer")
  tab.reload()
  tab.click("Enter your own")
  tab.type("Headings and rows", "Name,A,B\nAnn,1,2")
  tab.click("Open the doors")
  expect guests_who_are(tab, "on_rope") == ["Guest 1, 2"]
}

test "a look at “A list” changes no pick, even across a reload" {
  tab = paste_survey("Name,Id,A,B\nAnn,x,1,2\nBo,y,2,3")
  tab.click("A 2 answers")
  tab.type("Column of names", "Id")
  tab.click("Open the doors")
  tab.click("Edit your list")
  tab.click("A list")
  if each(false, true) {
    tab.reload()
    tab.click("Edit your list")
  }

  tab.click("A survey sheet")
  tab.click("Open the doors")
  expect guests_who_are(tab, "dancing") == ["x, 2", "y, 3"]
}

// README.md's rules for picks. It knows a column by a label such as "Score 2", for the second
// under that heading, and never by its place.
data Model { names: Text? = none, turned_down: Text? = none, unticked: List<Text> = [] }

fn labels_of(headings: [Text]) -> List<Text> {
  var seen = Map<Text, Int>(), labels = List<Text>()
  for heading in headings {
    seen.get_or_insert(heading, 0) += 1
    labels.push("{heading} {seen.get(heading) else 0}")
  }

  labels
}

fn suggestion(labels: [Text]) -> Text? { labels.first_where(it => it.contains("ame")) }

fn Model.under(self, labels: [Text]) -> Model {
  unticked = @unticked.filter(label => labels.has(label))
  if labels.any(label => label == @names or label == @turned_down) {
    return Model { ..self, unticked }
  }

  Model { names: suggestion(labels), unticked }
}

// Every cell is a number, so that every column but the names' is offered.
fn type_sheet(tab: BrowserTab, headings: [Text]) {
  tab.type("Headings and rows", headings.join(",") + "\n" + headings.map(_ => Text("1")).join(","))
}

type Action = paste | pick_names | pick_none | tick | look_at_list | copy_floor | reload | open

test "whatever is done in the editor, only a pick changes what was picked for a column" {
  set_time_limit(120s)
  var rng = random.new(each(0..12))
  var pool: List<Text> = ["Name", "Name", "Nickname", "Id", "Score", "Score"]
  var headings = copy pool, picked = Model {}
  tab = paste_survey("")
  type_sheet(tab, headings)
  for _ in 0..30 {
    labels = labels_of(headings)
    model = picked.under(labels)
    offered = labels.filter(label => label != model.names)
    names = labels.find_where(label => label == model.names)
    expect tab.value("Column of names") == if names is some(column) { "{column}" } else { "" }
    for i, label in offered {
      box = css(".offer:nth-of-type({i + 1}) input")
      expect (label, tab.is_checked(box)) == (label, not model.unticked.has(label))
    }

    match if rng.below(3) == 0 { Action.paste } else { Action.all[rng.below(Action.all.size)] } {
      :paste => {
        rng.shuffle(edit pool)
        headings = pool[rng.below(4)..]
        type_sheet(tab, headings)
      }
      :pick_names => if labels.find("Id 1") is some(column) and column != names {
        tab.type("Column of names", "Id")
        picked = Model { names: "Id 1", unticked: model.unticked }
      }
      :pick_none => if names is not none {
        tab.type("Column of names", "None")
        picked = Model { turned_down: suggestion(labels), unticked: model.unticked }
      }
      :tick => {
        i = rng.below(offered.size)
        tab.click(css(".offer:nth-of-type({i + 1}) input"))
        others = model.unticked.filter(label => label != offered[i])
        is_ticked = others == model.unticked
        picked = Model { ..model, unticked: if is_ticked { others + [offered[i]] } else { others } }
      }
      :look_at_list => {
        tab.click("A list")
        if rng.below(2) == 0 { reopen_editor(tab) }
        tab.click("A survey sheet")
      }
      :copy_floor => {
        tab.type("Headings and rows", "")
        tab.click("Copy the list on the floor")
        tab.click(if rng.below(2) == 0 { "A list" } else { "A survey sheet" })
        tab.click("A survey sheet")
        type_sheet(tab, headings)
      }
      :reload => reopen_editor(tab)
      :open => if tab.is_enabled("Open the doors") {
        tab.click("Open the doors")
        tab.click("Edit your list")
      }
    }
  }
}

fn reopen_editor(tab: BrowserTab) {
  tab.reload()
  tab.click(css(".list-bar .edit"))
}
