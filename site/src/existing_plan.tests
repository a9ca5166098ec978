// Entering existing splices on Plan, and removing them.
import test_tabs { css, in_row, open_tab }
import ./steps { enter_existing, fill, plan_row, press_all, save_unheard, type_existing }

with test_tabs

test "existing splices are listed in the plan, and a new splice passes over their slots" {
  tab = open_tab("/")
  enter_existing(tab, 1, 1, 3, 1, count: 4)
  expect plan_row(tab, "Tray 3, slot 1")
    == "Existing splice Nakuru feeder #1 Blue / Blue Njoro trunk #1 Red / Red In service"
  expect tab.texts(css(".badge.existing")).join(", ") == ["In service"; 4].join(", ")
  expect tab.texts(css(".route small")) == ["4 of 12 spliced", "0 of 2 spliced", "0 of 4 spliced"]

  tab.click("Add splices")
  fill(tab, [("From strand number", "40"), ("To strand number", "40"), ("Starting in tray", "3")])
  tab.click("Add to the plan")
  expect plan_row(tab, "Tray 3, slot 5").starts_with("Ngata cabinet Nakuru feeder #40 ")
}

test "the form says which planned splices give way, and Undo asks before it puts them back" {
  tab = open_tab("/")
  tab.click("Plan")
  rows = tab.texts(css("tbody tr"))
  type_existing(tab, 21, 21, 2, 2, count: 2)
  expect tab.texts(css(".shifts p")) == [
    "2 planned splices give way.",
    "Ngata spur #2 to Njoro trunk #17 goes from tray 2, slot 2 to tray 2, slot 7.",
    "Nakuru feeder #25 to Ngata spur #7 goes from tray 2, slot 3 to tray 2, slot 8.",
  ]

  tab.click("Save")
  expect plan_row(tab, "Tray 2, slot 7").starts_with("Egerton ring Ngata spur #2 ")
  expect plan_row(tab, "Tray 2, slot 8").starts_with("Ngata cabinet Nakuru feeder #25 ")
  now = tab.texts(css("tbody tr"))
  expect now[..13] == rows[..13] and now[15..18] == rows[15..]

  tab.click("Undo")
  expect tab.is_visible("Take 2 splices out of service?")
  tab.click("Yes, take out of service")
  expect tab.texts(css("tbody tr")) == rows
}

test "a run that can't be entered says why, and changes nothing" {
  set_time_limit(2m)
  (from, to, tray, slot, count, problem) = each(
    (21, 21, 1, 4, 2, "Work on the splice in tray 1, slot 4 has begun, so it keeps its slot."),
    (7, 40, 3, 1, 1, "Nakuru feeder #7 has been cut, so it can't be in an existing splice."),
    (47, 40, 3, 1, 3, "There's no Nakuru feeder #49."),
    (40, 40, 3, 13, 1, "There's no slot 13, since a tray has 12 slots."),
  )

  tab = open_tab("/")
  enter_existing(tab, from, to, tray, slot, count: count)
  expect tab.texts(css(".problem")) == [problem]
  tab.click("Cancel")
  expect tab.is_disabled("Undo")
}

test "a strand or a slot can't be in two existing splices" {
  tab = open_tab("/")
  enter_existing(tab, 40, 40, 3, 1)
  enter_existing(tab, 41, 41, 3, 1)
  expect tab.texts(css(".problem")) == ["There's already an existing splice in tray 3, slot 1."]
  fill(tab, [("To strand number", "40"), ("First slot", "2")])
  expect tab.texts(css(".problem"))
    == ["Njoro trunk #40 belongs to the existing splice in tray 3, slot 1."]
  fill(tab, [("To cable", "1"), ("To strand number", "42"), ("How many, counting up", "2")])
  expect tab.texts(css(".problem")) == ["Nakuru feeder #42 would be in two existing splices."]
}

test "an existing splice can be removed, unless it's in service" {
  tab = open_tab("/")
  enter_existing(tab, 22, 22, 3, 1, count: 2)
  for place in ["Tray 3, slot 1", "Tray 3, slot 2"] {
    tab.click(in_row(place, css("input")))
    tab.click("Remove selected")
  }

  expect tab.is_visible("The splice in tray 3, slot 1 is in service, so it stays as it is.")
  expect tab.texts(css(".badge.existing")) == ["In service"]
}

test "a run isn't saved over what another tab has entered meanwhile" {
  tab = open_tab("/")
  type_existing(tab, 40, 40, 3, 1)
  save_unheard(tab, other => enter_existing(other, 41, 41, 3, 1))
  tab.click("Save")
  expect tab.texts(css(".problem")) == ["There's already an existing splice in tray 3, slot 1."]
  tab.click("Cancel")
  expect plan_row(tab, "Tray 3, slot 1").starts_with("Existing splice Nakuru feeder #41 ")
}

test "a new run starts from the last tray and route of the plan, and an existing one from no slot" {
  tab = open_tab("/")
  enter_existing(tab, 40, 40, 5, 1)
  tab.click("Add splices")
  fill(tab, [("From strand number", "30"), ("To strand number", "30")])
  tab.click("Add to the plan")
  expect plan_row(tab, "Tray 2, slot 7")
    == "Ngata cabinet Nakuru feeder #30 Green / White Njoro trunk #30 Yellow / Slate To splice"

  saved = tab.stored(:unsent, "job")
  tab.click("Add existing splices")
  fill(tab, [("From strand number", "31"), ("To strand number", "31")])
  expect tab.count(css(".preview")) == 0
    and tab.value("Tray") == ""
    and tab.value("First slot") == ""
  tab.click("Save")
  expect tab.count(css(".form-dialog")) == 1 and tab.stored(:unsent, "job") == saved
}

test "what would give way follows as another tab changes the plan" {
  tab = open_tab("/")
  type_existing(tab, 40, 40, 1, 5)
  other = open_tab("/")
  press_all(other, ["Plan", "Select Tray 1, slot 5", "Remove selected", "Add splices"])
  expect tab.count(css(".shifts")) == 0 and tab.count(css(".preview")) == 1
  fill(other, [("From strand number", "35"), ("To strand number", "24"), ("Starting in tray", "1")])
  other.click("Add to the plan")
  expect tab.texts(css(".shifts p"))[1]
    == "Nakuru feeder #35 to Njoro trunk #24 goes from tray 1, slot 5 to tray 2, slot 7."
}
