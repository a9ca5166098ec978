import test_tabs { css, open_tab }
import ./steps { in_hand, record }

with test_tabs

test "Undo takes back a reading and its cut, and Restore brings them again" {
  tab = open_tab("/")
  record(tab, ["0.01", "0.02"])
  tab.click("Undo")
  expect tab.is_visible("Undone: Recorded 0.02 dB in tray 1, slot 6.")
  expect in_hand(tab) == "Tray 1, slot 6: To splice"
  expect tab.texts(css(".length")) == ["72 cm left", "96 cm left"]
  tab.click("Restore")
  expect in_hand(tab) == "Tray 1, slot 7: To splice" and tab.is_disabled("Restore")
}

test "Undo asks before it takes a live mark away" {
  tab = open_tab("/")
  tab.click("It's live: Njoro trunk #9")
  tab.click("Undo")
  expect tab.is_visible("Mark Njoro trunk #9 (green tube, red strand) dark?")
  tab.click("Cancel")
  expect in_hand(tab) == "Tray 1, slot 5: Needs a spare"
  tab.click("Undo")
  tab.click("Yes, mark dark")
  expect in_hand(tab) == "Tray 1, slot 5: To splice" and tab.is_disabled("Undo")
}

test "Undo can't erase another tab's work, even once it has asked" {
  first = open_tab("/")
  second = open_tab("/")
  first.click("It's live: Njoro trunk #9")
  first.click("Undo")
  second.click("Move to #18")
  first.click("Yes, mark dark")
  expect first.is_visible("Njoro trunk #18") and first.is_disabled("Undo")
}
