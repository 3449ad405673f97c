// What the page does with a sheet that has ditto marks. grid.tests tries the rule itself.
import json
import test_tabs { css, open_tab }
import ./form { Form }
import ./helpers { guests_who_are, open_list, open_survey, text_of }
import ./survey { Picks }

with test_tabs

fn towns(ben: Str, di: Str) -> Text {
  "Name\tHeight\tTown\nAda\t160\tLeeds\nBen\t162\t{ben}\nCy\t164\tYork\nDi\t166\t{di}\nEd\t168\tHull"
}

const ditto_on_line_3 = "Line 3 has a double quote that stands alone. Write out what a ditto mark stands for. A quoted cell can't begin with what divides the cells, or with a line break."

test "a sheet with ditto marks is refused until they're written out" {
  tab = open_list("Ann 1\nBo 2")
  saved = tab.stored(:local, "own-list")
  tab.click("Edit your list")
  tab.click("A survey sheet")
  for text in [towns("\"", "\""), "Name,Town,Class,Height\nAda,Leeds,B,160\nBen,\",\",162"] {
    tab.type("Headings and rows", text)
    expect text_of(tab, ".check") == ditto_on_line_3
    expect tab.is_disabled("Open the doors") and tab.stored(:local, "own-list") == saved
  }

  tab.type("Headings and rows", towns("Leeds", "York"))
  tab.click("Open the doors")
  expect guests_who_are(tab, "dancing") == ["Ada, 160", "Ben, 162", "Cy, 164", "Di, 166", "Ed, 168"]
}

test "a saved survey with ditto marks is kept, and can be mended" {
  saved = json.encode(Form { text: towns("\"", "\""), picks: Picks {} })
  tab = open_tab("/")
  tab.store(:local, "own-list", saved)
  tab.reload()
  expect tab.has_text(css(".toasts"), "Edit your list to mend it.")
  tab.click("Edit your list")
  tab.click("Copy the saved list")
  expect tab.value("Headings and rows") == towns("\"", "\"")
  expect text_of(tab, ".check") == ditto_on_line_3
  expect tab.stored(:local, "own-list") == saved
}

test "a properly quoted cell isn't taken for a ditto mark" {
  tab = open_survey(
    "Name,Height\n\"Lee, Cleo\",160\n\"Two\nlines\",162\n\"\",164\n\"\"\"Jo\"\"\",166\nEd,5'10\""
  )
  expect guests_who_are(tab, "dancing")
    == ["\"Jo\", 166", "Guest 3, 164", "Lee, Cleo, 160", "Two lines, 162"]
  expect text_of(tab, ".absentees li") == "Ed wrote “5'10\"”"
}
