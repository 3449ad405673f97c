import test_tabs { css, open_tab }
import ./helpers { open_list, text_of }
import ./samples { Sample }

test "an invitation reads back, unless it's been cut short" (sample: Sample, reach: Reach) {
  invitation = Invitation { list: sample.list(), reaches: [reach, 30, 15] }
  code = invitation.pack()
  expect unpack(code) == invitation
  expect unpack(code[..code.size - 4]) is none
}

test "an invitation that was made by hand has to keep the limits" {
  reaches = each("[20, 30]", "[20, 30, 0]", "[20, 30, 51]")
  expect unpack(codec.base64_url(`{"sheet": {"lines": "A 1"}, "reaches": ` + reaches + "}")) is none
}

test "a link shows a friend the same night, and leaves their own list alone" with test_tabs {
  tab = open_tab("/", browser: "teacher")
  tab.click("Heights")
  tab.type("Distance to the ropes", "25")
  tab.click("Copy a link")
  link = tab.copied() else panic("a link was copied")

  friend = open_list("Ann 1\nBo 2\nCy 9")
  friend.visit("/#" + (link.cut('#').1 else panic("the link has a fragment")))
  friend.reload()
  expect text_of(friend, ".list-title") == "Heights, with one typo (cm)"
  expect text_of(friend, ".reach b") == "2.5 SD"

  friend.click("Your list")
  friend.reload()
  expect text_of(friend, ".head-count") == "3 inside + 0 outside = 3"
}

test "a damaged link says so" with test_tabs {
  tab = open_tab("/#eyJzaGVldCI6")
  expect tab.has_text(css(".toasts"), "That link's guest list can't be read.")
  expect text_of(tab, ".list-title") == "Time to get to class (min)"
}
