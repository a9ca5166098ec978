import test_tabs { css, in_row, open_tab }
import ./steps { fill, in_hand, record }

with test_tabs

test "a route shows its worst strand if they're parallel, and their total if they're in series" {
  tab = open_tab("/")
  tab.click("Tray 2 0/6")
  record(tab, ["0.07", "0.04"])
  tab.click("Plan")
  expect tab.texts(css(".route small")) == ["4 of 12 spliced", "2 of 2 spliced", "0 of 4 spliced"]
  expect tab.texts(css(".gauge p")) == [
    "Worst strand: 0.06 of 0.15 dB",
    "Total in series: 0.11 of 0.20 dB",
    "Worst strand: up to 0.10 dB",
  ]
}

test "a tighter allowance calls back a splice that had passed" {
  tab = open_tab("/")
  tab.click("Plan")
  tab.click("Edit Njoro exchange")
  tab.type("Allowance, in dB", "0.05")
  tab.click("Save")
  tab.click("Splice")
  expect in_hand(tab) == "Tray 1, slot 2: Redo"
}

test "the settings decide when a strand is too short, and what's set aside" {
  tab = open_tab("/")
  tab.click("Plan")
  tab.click("Joint settings")
  fill(tab, [
    ("Each try takes, in cm", "10"),
    ("Least length, in cm", "55"),
    ("Usual loss, in dB", "0.08"),
  ])
  tab.click("Save")
  tab.click("Splice")
  record(tab, ["0.3"])
  expect tab.is_visible("Nakuru feeder #9 is too short. Another try needs 65 cm.")
  tab.click("Tray 2 0/6")
  expect tab.is_visible("Up to 0.12 dB passes")
}

test "a run is previewed in colors, and then listed" {
  tab = open_tab("/")
  tab.click("Plan")
  tab.click("Add splices")
  fill(tab, [
    ("From strand number", "35"),
    ("To strand number", "24"),
    ("How many, counting up", "7"),
  ])
  expect tab.texts(css(".preview small")) == ["First, in tray 2, slot 7", "Last, in tray 3, slot 1"]
  last: List<Text> = ["Nakuru feeder #41 Brown / Slate", "Njoro trunk #30 Yellow / Slate"]
  expect tab.texts(css(".preview .strand-name"))[2..] == last

  tab.click("Add to the plan")
  expect tab.texts(css("tbody .strand-name"))[48..] == last
}

test "a run that meets a strand it can't have says which, and adds nothing" {
  (first, problem) = each(
    ("19", "Nakuru feeder #21 (orange tube, yellow strand) is live."),
    ("23", "Nakuru feeder #25 already belongs to tray 2, slot 3."),
    ("7", "Nakuru feeder #7 (blue tube, red strand) is too short to splice."),
    ("47", "There's no Nakuru feeder #49."),
  )

  tab = open_tab("/")
  tab.click("Plan")
  tab.click("Add splices")
  fill(tab, [
    ("From strand number", first),
    ("To strand number", "30"),
    ("How many, counting up", "3"),
  ])
  tab.click("Add to the plan")
  expect tab.texts(css(".problem")) == [problem]
  tab.click("Cancel")
  expect tab.is_disabled("Undo")
}

test "a splice can be removed only until work on it begins" {
  tab = open_tab("/")
  tab.click("Plan")
  tab.click(in_row("Tray 1, slot 4", css("input")))
  tab.click("Remove selected")
  expect tab.is_visible("Work on that splice has begun, so it stays on the record.")
  tab.click(in_row("Tray 1, slot 5", css("input")))
  tab.click("Remove selected")
  tab.click("Splice")
  expect in_hand(tab) == "Tray 1, slot 6: To splice" and tab.is_visible("4 of 17 splices finished")
}

test "a route needs a name of its own" {
  (name, problem) =
    each((" ", "Give the route a name."), ("egerton RING", "Another route has that name."))
  tab = open_tab("/")
  tab.click("Plan")
  tab.click("Edit Njoro exchange")
  tab.type("Name", name)
  tab.click("Save")
  expect tab.texts(css(".problem")) == [problem]
}
