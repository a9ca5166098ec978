// Existing splices in the trays, the diagram and the sheet.
import test_tabs { css, open_tab }
import ./steps { enter_existing, fill, in_hand }

with test_tabs

const third_tray = "[aria-label='The splices of tray 3']"

test "the diagram draws existing splices, and leaves them out of its totals" {
  tab = open_tab("/")
  enter_existing(tab, 1, 1, 3, 1, count: 4)
  enter_existing(tab, 40, 41, 3, 6)
  tab.click("Diagram")
  expect tab.texts(css("{third_tray} .sleeve.existing"))[3..] == ["In service", "Existing"]
  expect tab.texts(css("{third_tray} .slot"))[3..] == ["Slot 4", "Slot 6"]
  expect tab.texts(css("{third_tray} .color"))
    == ["Blue tube", "Brown tube", "Red tube", "Slate tube"]
  expect tab.texts(css("{third_tray} .left .strand"))[0] == "#1 Blue"
  expect tab.texts(css("{third_tray} .right .strand"))[0] == "#1 Red"
  expect tab.count(css(".sleeve.existing")) == 5
  expect tab.texts(css(".totals dd")) == ["4 of 18", "0.06 dB", "1", "1"]
}

test "the trays show existing splices, which count toward no progress and offer no cut" {
  tab = open_tab("/")
  enter_existing(tab, 22, 22, 2, 12, count: 2)
  for press in ["Splice", "Tray 2 0/6"] { tab.click(press) }
  expect tab.texts(css("aside [role=tab]")) == ["Tray 1 4/12", "Tray 2 0/6", "Tray 3"]
  expect tab.is_visible("4 of 18 splices finished") and in_hand(tab) == "Tray 2, slot 1: To splice"
  expect tab.texts(css(".sleeve.existing")) == ["In service"]

  tab.click("Tray 3")
  tab.reload()
  expect in_hand(tab) == "Tray 3, slot 1: Existing"
  expect tab.texts(css("#splice button")) == ["It's live", "It's live", "Go on with the work"]
  tab.click("It's live: Njoro trunk #23")
  expect in_hand(tab) == "Tray 3, slot 1: In service"
  expect tab.texts(css("#splice button")) == ["Go on with the work"]
  tab.click("Go on with the work")
  expect in_hand(tab) == "Tray 1, slot 5: To splice"
}

test "a joint that has only existing splices needs no route, and is drawn" {
  tab = open_tab("/")
  tab.click("Start your own joint")
  for name in ["West", "East"] {
    tab.click("Add a cable")
    fill(tab, [("Name", name)])
    tab.click("Save")
  }

  enter_existing(tab, 1, 2, 1, 1)
  expect tab.texts(css(".badge.existing")) == ["Existing"]
  tab.click("Splice")
  expect tab.is_visible("No splices are planned yet.") and tab.is_visible("Slot 1: Existing")
  tab.click("Diagram")
  expect tab.texts(css(".sleeve")) == ["Existing"]
}
