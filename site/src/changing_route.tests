// Giving splices another route on Plan.
import test_tabs { BrowserTab, css, open_tab }
import ./steps {
  change_route, choose, choose_route, enter_existing, in_hand, mark_live, open_file, plan_row,
  press_all, record, save_unheard, sheet,
}

with test_tabs

// The example's routes.
const exchange = 1
const ring = 2
const cabinet = 3

fn progress(tab: BrowserTab) -> Text { tab.texts(css(".route small")).join(", ") }

fn history(tab: BrowserTab) -> List<Text> { tab.texts(css(".history li")) }

test "Change route waits for a selection, which it clears unless it's canceled" {
  tab = open_tab("/")
  tab.click("Plan")
  expect tab.is_disabled("Change route")
  tab.click("Select Tray 2, slot 1")
  choose_route(tab, 1, [5], cabinet)
  expect tab.is_visible("2 splices are selected, now on Njoro exchange and Egerton ring.")
  tab.click("Cancel")
  expect tab.is_disabled("Undo")
  press_all(tab, ["Change route", "Save"])
  expect tab.is_visible("Put 2 splices on Njoro exchange.") and tab.is_disabled("Change route")
}

test "planned splices change route with no history, and one Undo puts them back" {
  tab = open_tab("/")
  before = sheet(tab)
  change_route(tab, 1, [11, 12], cabinet)
  expect progress(tab) == "4 of 10 spliced, 0 of 2 spliced, 0 of 6 spliced"
  after = sheet(tab)
  expect after[..11] == before[..11] and after[13..] == before[13..]
  expect after[11..13] == [
    "1,11,Ngata cabinet,Nakuru feeder,15,Orange,Green,Njoro trunk,15,Green,Brown,,To splice,No,",
    "1,12,Ngata cabinet,Nakuru feeder,16,Orange,Brown,Njoro trunk,16,Green,Violet,,To splice,No,",
  ]

  press_all(tab, ["Plan", "Select Tray 1, slot 11", "Select Tray 1, slot 12", "Remove selected"])
  expect progress(tab) == "4 of 10 spliced, 0 of 2 spliced, 0 of 4 spliced"
  tab.click("Undo")
  expect sheet(tab) == after
  tab.click("Undo")
  expect sheet(tab) == before and tab.is_disabled("Undo")
}

test "a finished splice is judged by its new route, and its history has each change" {
  set_time_limit(2m)
  tab = open_tab("/")
  record(tab, ["0.12"])
  expect tab.is_visible("Slot 5: Done")
  change_route(tab, 1, [5], cabinet)
  tab.click("Splice")
  expect in_hand(tab) == "Tray 1, slot 5: Redo" and tab.is_visible("Up to 0.10 dB passes")
  expect tab.texts(css(".length"))[0] == "68 cm left"
  logged: List<Text> = ["Spliced at 0.12 dB", "Route changed from Njoro exchange to Ngata cabinet"]
  expect history(tab) == logged
  tab.click("Diagram")
  expect tab.texts(css(".totals dd")) == ["5 of 18", "0.12 dB", "1", "1"]
  tab.set_printing(true)
  expect tab.texts(css(".tray-diagram .route"))[4] == "Ngata cabinet"
  expect tab.texts(css(".tray-diagram .sleeve"))[4] == "0.12 dB, over"
  tab.set_printing(false)

  change_route(tab, 1, [5], exchange)
  press_all(tab, ["Splice", "Slot 5: Done"])
  expect history(tab) == logged + ["Route changed from Ngata cabinet to Njoro exchange"]
}

test "splices that join a ring count toward its allowance, and no longer toward their old one" {
  tab = open_tab("/")
  change_route(tab, 1, [1, 2], ring)
  expect progress(tab) == "2 of 10 spliced, 2 of 4 spliced, 0 of 4 spliced"
  expect tab.texts(css(".gauge p"))[..2]
    == ["Worst strand: 0.04 of 0.15 dB", "Total in series: 0.08 of 0.20 dB"]
  tab.click("Splice")
  expect tab.is_visible("Slot 1: Done") and tab.is_visible("Slot 2: Done")
  tab.click("Tray 2 0/6")
  expect in_hand(tab) == "Tray 2, slot 1: To splice" and tab.is_visible("Up to 0.07 dB passes")
  rows = sheet(tab)
  expect rows[1].starts_with("1,1,Egerton ring,") and rows[2].starts_with("1,2,Egerton ring,")
}

test "a kept splice is left alone on its own route, and is judged afresh on another" {
  tab = open_tab("/")
  record(tab, ["0.3"])
  tab.click("Keep it anyway")
  before = sheet(tab)
  change_route(tab, 1, [5], exchange)
  expect plan_row(tab, "Tray 1, slot 5").ends_with(" Kept anyway") and sheet(tab) == before
  change_route(tab, 1, [5], cabinet)
  expect plan_row(tab, "Tray 1, slot 5").ends_with(" Redo")
  press_all(tab, ["Splice", "Keep it anyway"])
  expect tab.is_visible("Slot 5: Kept anyway")
}

test "an existing splice has no route to change, so the others keep theirs" {
  tab = open_tab("/")
  enter_existing(tab, 40, 40, 3, 1)
  tab.click("Select Tray 3, slot 1")
  change_route(tab, 1, [6], cabinet)
  expect tab.texts(css(".problem"))
    == ["The splice in tray 3, slot 1 is an existing one, so it has no route to change."]
  tab.click("Cancel")
  expect plan_row(tab, "Tray 1, slot 6").starts_with("Njoro exchange ")
}

test "on a phone, a history still names a route that's been removed, as does its file" {
  set_time_limit(2m)
  tab = open_tab("/")
  tab.resize(390, 800)
  press_all(tab, ["Tray 2 0/6", "Slot 3: To splice"])
  record(tab, ["0.03"])
  change_route(tab, 2, [3, 4, 5, 6], exchange)
  expect progress(tab) == "5 of 16 spliced, 0 of 2 spliced, 0 of 0 spliced"
  expect tab.bounding_box("Change route").y == tab.bounding_box("Remove selected").y
  press_all(tab, ["Remove Ngata cabinet", "Splice", "Slot 3: Done"])
  logged: List<Text> = ["Spliced at 0.03 dB", "Route changed from Ngata cabinet to Njoro exchange"]
  expect history(tab) == logged
  rows = sheet(tab)
  expect rows[15].starts_with("2,3,Njoro exchange,") and rows[15].ends_with(logged.join(". "))

  choose(tab, "Save to a file")
  other = open_tab("/", browser: "phone")
  open_file(other, (tab.downloads().last() else panic("it's downloaded")).body)
  expect sheet(other) == rows
}

test "a long name fits a phone's form and history, which keeps it once the route is renamed" {
  set_time_limit(2m)
  long_name = "Ngata_cabinet_by_way_of_Egerton_University_and_Mau_Narok"
  tab = open_tab("/")
  tab.resize(390, 800)
  press_all(tab, ["Plan", "Edit Njoro exchange"])
  tab.type("Name", long_name)
  tab.click("Save")
  choose_route(tab, 1, [1], cabinet)
  expect not tab.overflows_horizontally(css(".form-dialog"))
  press_all(tab, ["Save", "Edit {long_name}"])
  tab.type("Name", "Njoro")
  press_all(tab, ["Save", "Splice", "Slot 1: Done"])
  expect history(tab)[1] == "Route changed from {long_name} to Ngata cabinet"
  expect not tab.overflows_horizontally(css("html"))
}

test "a change of route is refused if it would take a splice out of service, selected or not" {
  tab = open_tab("/")
  tab.click("Tray 2 0/6")
  record(tab, ["0.03"])
  mark_live(tab, "Njoro trunk", "17")
  saved = tab.stored(:unsent, "job")
  change_route(tab, 2, [each(1, 2), 3], exchange)
  expect tab.has_text(css(".problem"), "That would take tray 2, slot 1 out of service.")
  expect tab.stored(:unsent, "job") == saved
}

test "a joined splice that goes to a lit ring is in service, so Undo asks first" {
  tab = open_tab("/")
  mark_live(tab, "Njoro trunk", "17")
  change_route(tab, 1, [1], ring)
  expect plan_row(tab, "Tray 1, slot 1").ends_with(" In service")
  press_all(tab, ["Undo", "Yes, take out of service"])
  expect plan_row(tab, "Tray 1, slot 1").ends_with(" Done")
}

test "a change of route isn't saved over another tab's, whether or not this one has heard" {
  tab = open_tab("/")
  choose_route(tab, 1, [1, 2], cabinet)
  if each(true, false) {
    change_route(open_tab("/"), 1, [2], ring)
  } else {
    save_unheard(tab, other => change_route(other, 1, [2], ring))
  }

  saved = tab.stored(:unsent, "job")
  tab.click("Save")
  expect tab.stored(:unsent, "job") == saved
  expect tab.has_text(css(".problem"), "Another tab has changed this")
  expect tab.is_visible("2 splices are selected, now on Njoro exchange and Egerton ring.")
  tab.click("Save")
  expect sheet(tab)[2]
    .ends_with("to Egerton ring. Route changed from Egerton ring to Ngata cabinet")
}

test "another tab's work on other splices doesn't stop a change of route, which it then shows" {
  tab = open_tab("/")
  other = open_tab("/")
  choose_route(tab, 1, [1], cabinet)
  record(other, ["0.03"])
  tab.click("Save")
  other.click("Plan")
  expect progress(other) == "4 of 11 spliced, 0 of 2 spliced, 1 of 5 spliced"
}

test "nothing is changed if another tab has removed one of the splices, or the new route" {
  tab = open_tab("/")
  change_route(tab, 2, [1, 2], exchange)
  choose_route(tab, 1, [5, 6], ring)
  other = open_tab("/")
  other.click("Plan")
  if each(true, false) {
    other.click("Remove Egerton ring")
  } else {
    press_all(other, ["Select Tray 1, slot 6", "Remove selected"])
  }

  saved = tab.stored(:unsent, "job")
  for _ in 0..2 { tab.click("Save") }
  expect tab.texts(css(".problem")) == ["That has been removed."]
  expect tab.stored(:unsent, "job") == saved
}
