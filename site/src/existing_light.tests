// An existing splice's strands are live or dark together.
import test_tabs { css, open_tab }
import ./steps { enter_existing, mark_live, plan_row, press_all }

with test_tabs

test "a mark on either strand of an existing splice goes for both, and neither is a spare" {
  tab = open_tab("/")
  mark_live(tab, "Nakuru feeder", "30")
  enter_existing(tab, 30, 18, 3, 12, count: 2)
  expect plan_row(tab, "Tray 3, slot 12").ends_with("Njoro trunk #18 Blue / Green In service")
  expect plan_row(tab, "Tray 4, slot 1").ends_with("Njoro trunk #19 Blue / Blue Existing")
  press_all(tab, ["Splice", "It's live: Njoro trunk #9"])
  expect tab.texts(css("option"))[0] == "#20: blue tube, yellow strand"

  mark_live(tab, "Njoro trunk", "19")
  tab.click("Cables")
  expect tab.texts(css("p.marked"))[..2]
    == ["Live: 1–4, 21–22, 30–31", "Live: 1–4, 9, 18–19, 21–22"]
  tab.click("Nakuru feeder #30 (green tube, white strand)")
  expect tab.is_visible(
    "Mark Nakuru feeder #30 (green tube, white strand) and Njoro trunk #18 (blue tube, green strand) dark?"
  )
  tab.click("Yes, mark dark")
  expect tab.texts(css("p.marked"))[..2] == ["Live: 1–4, 21–22, 31", "Live: 1–4, 9, 19, 21–22"]
}

test "the question about a range names the strands that go dark with it" {
  tab = open_tab("/")
  enter_existing(tab, 1, 1, 3, 1, count: 4)
  tab.click("Cables")
  tab.type("Strand numbers in Njoro trunk", "2-21")
  tab.click("Mark dark in Njoro trunk")
  expect tab.is_visible("Mark 7 live strands dark?")
  expect tab.has_text(css("body"), "so that covers Nakuru feeder #2–4 and Njoro trunk #2–4.")
  tab.click("Yes, mark dark")
  expect tab.texts(css("p.marked"))[..2] == ["Live: 1, 21–22", "Live: 1, 22"]
}

test "Undo asks before it takes back the mark that entering a splice made" {
  tab = open_tab("/")
  enter_existing(tab, 1, 40, 3, 1)
  tab.click("Undo")
  expect tab.is_visible("Mark Njoro trunk #40 (white tube, violet strand) dark?")
}

test "the map and Find show that a dark strand is in an existing splice" {
  tab = open_tab("/")
  enter_existing(tab, 17, 40, 3, 1)
  tab.click("Cables")
  expect tab.texts(css("[aria-label='Njoro trunk'] .strand.planned")).last() == "40"
  tab.click("Find")
  tab.type("Strand number", "17")
  expect tab.texts(css(".verdict"))[..2]
    == ["Belongs to the existing splice in tray 3, slot 1.", "Belongs to tray 2, slot 2."]
}
