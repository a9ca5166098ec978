import test_tabs { css, open_tab }
import ./steps { in_hand, mark_live, press_all, record }

with test_tabs

test "Undo takes back a reading and its cut, and Restore brings them again" {
  tab = open_tab("/")
  record(tab, ["0.01", "0.02"])
  tab.click("Undo")
  expect tab.is_visible("Undone: Recorded 0.02 dB in tray 1, slot 6.")
  expect in_hand(tab) == "Tray 1, slot 6: To splice"
  expect tab.texts(css(".length")) == ["72 cm left", "96 cm left"]
  tab.click("Restore")
  expect in_hand(tab) == "Tray 1, slot 7: To splice" and tab.is_disabled("Restore")
}

test "Undo asks before it takes a live mark away" {
  tab = open_tab("/")
  tab.click("It's live: Njoro trunk #9")
  tab.click("Undo")
  expect tab.is_visible("Mark Njoro trunk #9 (green tube, red strand) dark?")
  tab.click("Cancel")
  expect in_hand(tab) == "Tray 1, slot 5: Needs a spare"
  tab.click("Undo")
  tab.click("Yes, mark dark")
  expect in_hand(tab) == "Tray 1, slot 5: To splice" and tab.is_disabled("Undo")
}

test "Undo can't erase another tab's work, even once it has asked" {
  first = open_tab("/")
  second = open_tab("/")
  first.click("It's live: Njoro trunk #9")
  first.click("Undo")
  second.click("Move to #18")
  first.click("Yes, mark dark")
  expect first.is_visible("Njoro trunk #18") and first.is_disabled("Undo")
}

test "an Undo that's canceled leaves Restore as it was" {
  tab = open_tab("/")
  mark_live(tab, "Njoro trunk", "40")
  record(tab, ["0.04"])
  tab.click("Undo")
  expect tab.is_visible("Undone: Recorded 0.04 dB in tray 1, slot 5.")
  press_all(tab, ["Undo", "Cancel", "Restore"])
  expect tab.is_visible("Restored: Recorded 0.04 dB in tray 1, slot 5.")
  expect in_hand(tab) == "Tray 1, slot 6: To splice" and tab.is_visible("5 of 18 splices finished")
  expect tab.is_disabled("Restore")
  tab.click("Cables")
  expect tab.is_visible("Live: 1–4, 21–22, 40")
}

test "Undo goes back exactly 100 changes" {
  set_time_limit(5m)
  tab = open_tab("/")
  for thousandths in 1..=101 {
    press_all(tab, ["Slot 1: Done", "Correct the reading, without cutting"])
    tab.type("Corrected loss", "0.{thousandths.zero_pad(3)}")
    tab.click("Correct")
  }

  for _ in 0..100 { tab.click("Undo") }
  expect tab.is_disabled("Undo") and in_hand(tab) == "Tray 1, slot 1: Done"
  expect tab.texts(css(".history li")) == ["Spliced at 0.02 dB", "Reading corrected to 0.001 dB"]
}
