import test_tabs { css, open_tab }
import ./steps { in_hand, record, report_break }

with test_tabs

test "the map shows which strands are live, planned and used up" {
  tab = open_tab("/")
  tab.click("Cables")
  expect tab.is_visible("48 strands in 6 tubes of 8, with 96 cm of slack")
  expect tab.texts(css("[aria-label='Njoro trunk'] .strand.marked"))
    == ["1", "2", "3", "4", "21", "22"]
  expect tab.texts(css("[aria-label='Ngata spur'] .strand.planned"))
    == ["1", "2", "7", "8", "9", "10"]
  expect tab.texts(css("[aria-label='Ngata spur'] .strand.ink-brown")) == ["4", "10"]
  expect tab.texts(css(".strand.short")) == ["7"]
}

test "one press marks a strand live, but it takes a yes to mark it dark" {
  tab = open_tab("/")
  tab.click("Cables")
  strand = "Ngata spur #12 (orange tube, white strand)"
  tab.click(strand)
  tab.click(strand)
  tab.click("Cancel")
  expect tab.texts(css("p.marked")) == ["Live: 1–4, 21–22", "Live: 1–4, 21–22", "Live: 12"]
  tab.type("Strand numbers in Njoro trunk", "3-21")
  tab.click("Mark dark in Njoro trunk")
  expect tab.is_visible("Mark 3 live strands dark?")
  tab.click("Yes, mark dark")
  expect tab.texts(css("p.marked"))[1] == "Live: 1–2, 22"
}

test "a range that runs off the cable marks nothing" {
  tab = open_tab("/")
  tab.click("Cables")
  tab.type("Strand numbers in Ngata spur", "11-13")
  tab.click("Mark live in Ngata spur")
  expect tab.is_visible("None marked live") and tab.has_text(css("main"), "Nothing was marked.")
}

test "when every unused strand is live, none is offered, and the end says what's missing" {
  tab = open_tab("/")
  tab.click("Cables")
  tab.type("Strand numbers in Njoro trunk", "18-48")
  tab.press("enter")
  tab.click("Splice")
  report_break(tab, "Njoro trunk #9", 5)
  expect in_hand(tab) == "Tray 1, slot 5: No spare left" and tab.count(css("option")) == 0
  tab.click("Go on with the work")
  record(tab, ["0.02"; 13])
  expect tab.is_visible("1 splice has no spare to move to.")
}

test "a yes doesn't darken a strand that another tab marked live while the question was open" {
  first = open_tab("/")
  second = open_tab("/")
  first.click("Cables")
  first.type("Strand numbers in Njoro trunk", "4-9")
  first.click("Mark dark in Njoro trunk")
  second.click("It's live: Njoro trunk #9")
  first.click("Yes, mark dark")
  expect first.texts(css("p.marked"))[1] == "Live: 1–4, 9, 21–22"
}
