// What earlier versions of the page left in a browser has to go on opening.
import test_tabs { open_tab }
import ./helpers { guests_who_are, open_survey }

with test_tabs

test "a list and a draft from before there were surveys still open" {
  tab = open_tab("/")
  tab.store(:local, "own-list", `{"title":"Jumps","unit":"m","lines":"Ann 1\nBo 2"}`)
  tab.store(:local, "draft-list", `{"title":"Jumps","unit":"m","lines":"Ann 1\nBo"}`)
  tab.reload()
  expect guests_who_are(tab, "dancing") == ["Ann, 1 m", "Bo, 2 m"]
  tab.click("Edit your list")
  expect tab.value("Names and numbers") == "Ann 1\nBo"
}

test "picks that an earlier version saved still hold" {
  (names, guest) = each(("1", "x, 2"), ("null", "Guest 1, 2"))
  picks = `{"headings":["Name","Id","A","B"],"names":` + names + `,"unticked":[2]}`
  sheet = `{"lines":"Name,Id,A,B\nAnn,x,1,2","survey":` + picks + "}"
  tab = open_tab("/")
  for key in ["own-list", "draft-list"] { tab.store(:local, key, sheet) }
  tab.reload()
  expect guests_who_are(tab, "on_rope") == [guest]

  tab.click("Edit your list")
  tab.click("A list")
  tab.click("A survey sheet")
  tab.type("Headings and rows", "A,B,Id,Name\n1,2,x,Ann")
  tab.click("Open the doors")
  expect guests_who_are(tab, "on_rope") == [guest]
}

test "picks that were set aside beside a list's draft still hold" {
  picks = `{"headings":["Nickname","Name","A","B"],"unticked":[2],"turned_down":1}`
  tab = open_tab("/")
  tab.store(:local, "draft-list", `{"lines":"A,B,Name\n1,2,Ann"}`)
  tab.store(:local, "draft-picks", picks)
  tab.reload()
  tab.click("Enter your own")
  tab.click("A survey sheet")
  tab.click("Open the doors")
  expect guests_who_are(tab, "on_rope") == ["Guest 1, 2"]
}

test "a survey is saved in the form that earlier versions read" {
  tab = open_survey("Name,A\nAnn,1")
  expect tab.stored(:local, "own-list")
    == `{"title":"","unit":"","lines":"Name,A\nAnn,1","survey":{"headings":[],"unticked":[]}}`
}
