import test_tabs { css, open_tab }
import ./steps { fill, in_hand, record }

with test_tabs

test "a route shows its worst strand if they're parallel, and their total if they're in series" {
  tab = open_tab("/")
  tab.click("Tray 2 0/6")
  record(tab, ["0.07", "0.04"])
  tab.click("Plan")
  expect tab.texts(css(".route small")) == ["4 of 12 spliced", "2 of 2 spliced", "0 of 4 spliced"]
  expect tab.texts(css(".gauge p")) == [
    "Worst strand: 0.06 of 0.15 dB",
    "Total in series: 0.11 of 0.20 dB",
    "Worst strand: up to 0.10 dB",
  ]
}

test "a tighter allowance calls back a splice that had passed" {
  tab = open_tab("/")
  tab.click("Plan")
  tab.click("Edit Njoro exchange")
  tab.type("Allowance, in dB", "0.05")
  tab.click("Save")
  tab.click("Splice")
  expect in_hand(tab) == "Tray 1, slot 2: Redo"
}

test "the settings decide when a strand is too short, and what's set aside" {
  tab = open_tab("/")
  tab.click("Plan")
  tab.click("Joint settings")
  fill(tab, [
    ("Each try takes, in cm", "10"),
    ("Least length, in cm", "55"),
    ("Usual loss, in dB", "0.08"),
  ])
  tab.click("Save")
  tab.click("Splice")
  record(tab, ["0.3"])
  expect tab.is_visible("Nakuru feeder #9 is too short. Another try needs 65 cm.")
  tab.click("Tray 2 0/6")
  expect tab.is_visible("Up to 0.12 dB passes")
}
