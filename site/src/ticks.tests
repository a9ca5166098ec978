// A tick on Plan is for a splice, and not for its slot.
import test_tabs { BrowserTab, css, open_tab, wait }
import ./steps {
  change_route, choose, enter_existing, fill, mark_live, plan_row, press_all, record, save_unheard,
}

with test_tabs

fn tick(tab: BrowserTab, positions: [Int]) {
  tab.click("Plan")
  for position in positions { tab.click("Select Tray 1, slot {position}") }
}

fn ticked(tab: BrowserTab) -> List<Text> {
  tab.texts(css("tbody tr:has(input:checked)")).map(row => "{row.words().list()[..4].join(" ")}")
}

test "a tick doesn't pass to the existing splice that takes its slot" {
  tab = open_tab("/")
  tick(tab, [6, 7])
  enter_existing(tab, 40, 40, 1, 6)
  expect ticked(tab) == ["Tray 1, slot 7"]
  tab.click("Remove selected")
  expect tab.is_visible("Removed 1 splice.") and plan_row(tab, "Tray 1, slot 7") == ""
  expect not tab.has_text(css("tbody"), "#11 ")
  expect plan_row(tab, "Tray 1, slot 6").starts_with("Existing splice Nakuru feeder #40 ")
  expect plan_row(tab, "Tray 2, slot 7")
    == "Njoro exchange Nakuru feeder #10 Blue / Violet Njoro trunk #10 Green / Green To splice"
}

fn places(positions: [Int]) -> List<Text> { positions.map(position => "Tray 1, slot {position}") }

// What may be done while slots 5 to 7 are ticked, and the ticks that should outlast it.
table Change                   | stay: List<Int> {
  gives_way                    | [5, 7]
  gives_way_to_its_own_strands | [5, 7]
  removed                      | [5, 7]
  replanned                    | [5, 7]
  left_moved                   | [6, 7]
  right_moved                  | [6, 7]
  like_joint_opened            | []
  reading                      | [5, 6, 7]
  live_mark                    | [5, 6, 7]
  rerouted                     | [5, 6, 7]
  cable_renamed                | [5, 6, 7]
}

fn make(tab: BrowserTab, change: Change) {
  match change {
    :gives_way => enter_existing(tab, 40, 40, 1, 6)
    :gives_way_to_its_own_strands => enter_existing(tab, 10, 10, 1, 6)
    :removed => press_all(tab, ["Plan", "Select Tray 1, slot 6", "Remove selected"])
    :replanned => {
      make(tab, :removed)
      tab.click("Add splices")
      fill(tab, [
        ("From strand number", "35"), ("To strand number", "24"), ("Starting in tray", "1"),
      ])
      tab.click("Add to the plan")
      expect plan_row(tab, "Tray 1, slot 6").contains("#35")
    }
    :left_moved => press_all(tab, ["It's live: Nakuru feeder #9", "Move to #19"])
    :right_moved => press_all(tab, ["It's live: Njoro trunk #9", "Move to #18"])
    :like_joint_opened => choose(tab, "Open the example")
    :reading => record(tab, ["0.03"])
    :live_mark => mark_live(tab, "Njoro trunk", "10")
    :rerouted => change_route(tab, 1, [6], 3)
    :cable_renamed => {
      press_all(tab, ["Cables", "Edit Njoro trunk"])
      tab.type("Name", "Trunk")
      tab.click("Save")
    }
  }
}

test "whatever another tab does, a tick stays just while its splice has its slot and strands" {
  set_time_limit(2m)
  change = each(Change.all)
  tab = open_tab("/")
  tick(tab, [5, 6, 7])
  other = open_tab("/")
  make(other, change)
  expect ticked(tab) == places(change.stay)
  if other.is_enabled("Undo") { other.click("Undo") }
  expect ticked(tab) == places(change.stay)
}

test "Remove selected takes nothing after a change that its tab has missed, and the other ticks stay" {
  set_time_limit(2m)
  change = each(Change.all)
  tab = open_tab("/")
  tick(tab, [5, 6, 7])
  save_unheard(tab, other => make(other, change))
  saved = tab.stored(:unsent, "job")
  tab.click("Remove selected")
  expect tab.stored(:unsent, "job") == saved and ticked(tab) == places(change.stay)
}

test "Undo and Restore drop a tick whose splice they take from its slot, and bring none back" {
  tab = open_tab("/")
  tick(tab, [7])
  enter_existing(tab, 40, 40, 1, 6)
  for press in ["Undo", "Restore", "Undo"] {
    tick(tab, [6])
    expect ticked(tab) == places([6, 7])
    tab.click(press)
    expect ticked(tab) == places([7])
  }
}

test "a tick doesn't come back, even if its tab was hidden or its row was filtered out" {
  tab = open_tab("/")
  tick(tab, [6])
  is_hidden = each(true, false)
  if is_hidden { tab.hide() } else { tab.type(css("input[type=search]"), "Egerton") }
  wait(1s)
  other = open_tab("/")
  make(other, :gives_way)
  other.click("Undo")
  if is_hidden { tab.show() } else { tab.type(css("input[type=search]"), "") }
  wait(1s)
  expect tab.is_visible("Select Tray 1, slot 6") and ticked(tab) == []
}
