// A phone freezes a tab that's out of sight, which then misses what another tab saves.
import test_tabs { BrowserTab, css, open_tab }
import ./steps { fill, in_hand, mark_live, press_all, record, save_unheard }

with test_tabs

// Another tab finds light in the splice in hand, and this one doesn't hear of it.
fn miss_a_live_mark(tab: BrowserTab) {
  save_unheard(tab, other => {
    other.click("Cables")
    other.click(css("[aria-label^='Njoro trunk #9 ']"))
  })
}

test "a look at a slot doesn't erase a live mark that the tab has missed" {
  tab = open_tab("/")
  miss_a_live_mark(tab)
  tab.click("Slot 2: Done")
  tab.reload()
  tab.click("Cables")
  expect tab.texts(css("p.marked"))[1] == "Live: 1–4, 9, 21–22"
}

test "a tab that wakes doesn't offer a strand that was marked live while it slept" {
  tab = open_tab("/")
  tab.hide()
  miss_a_live_mark(tab)
  tab.show()
  expect in_hand(tab) == "Tray 1, slot 5: Needs a spare"
}

table Control | presses: List<Text> {
  slot        | ["Slot 2: Done"]
  tray        | ["Tray 2 0/6"]
  go_on       | ["Slot 2: Done", "Go on with the work"]
  light       | ["It's live: Nakuru feeder #9"]
  map         | ["Cables", "Ngata spur #3 (blue tube, green strand)"]
  darken      | ["Cables", "Njoro trunk #1 (red tube, red strand)", "Yes, mark dark"]
  form        | ["Plan", "Joint settings", "Save"]
  undo        | ["It's live: Nakuru feeder #9", "Undo", "Yes, mark dark"]
  new_joint   | ["Start your own joint"]
}

test "no control saves over work that its tab hasn't shown" {
  set_time_limit(2m)
  presses = each(Control.all).presses
  tab = open_tab("/")
  press_all(tab, presses[..presses.size - 1])
  miss_a_live_mark(tab)
  saved = tab.stored(:unsent, "job")
  tab.click(presses[presses.size - 1])
  expect tab.stored(:unsent, "job") == saved
}

test "a reading that's refused for a missed save says so, and the tab then goes on" {
  tab = open_tab("/")
  record(tab, ["0.01"])
  miss_a_live_mark(tab)
  record(tab, ["0.02"])
  expect tab.has_text(css("body"), "Another tab has changed the joint, so that wasn't done.")
  expect tab.is_visible("Slot 5: In service") and tab.is_disabled("Undo")
  record(tab, ["0.02"])
  expect tab.is_visible("Slot 6: Done")
}

test "a form that's refused for a missed save stays filled in" {
  tab = open_tab("/")
  press_all(tab, ["Plan", "Add splices"])
  fill(tab, [("From strand number", "35"), ("To strand number", "24")])
  miss_a_live_mark(tab)
  tab.click("Add to the plan")
  expect tab.has_text(css(".problem"), "Another tab has changed the joint")
  tab.click("Add to the plan")
  expect tab.is_visible("0 of 5 spliced")
}

test "work that a full browser couldn't save isn't dropped for the older joint that it holds" {
  tab = open_tab("/")
  record(tab, ["0.01"])
  tab.set_storage_full(true)
  record(tab, ["0.02"])
  tab.hide()
  tab.show()
  record(tab, ["0.03"])
  tab.set_storage_full(false)
  record(tab, ["0.04"])
  tab.reload()
  expect tab.texts(css(".slot .sleeve"))[4..8] == ["0.01", "0.02", "0.03", "0.04"]
}

test "a yes to closing one joint doesn't close another that's been opened meanwhile" {
  first = open_tab("/")
  second = open_tab("/")
  record(first, ["0.01"])
  first.click("Start your own joint")
  press_all(second, ["Start your own joint", "Close it", "Add a cable"])
  second.type("Name", "Farm drop")
  second.click("Save")
  first.click("Close it")
  expect second.count(css(".cable")) == 1
}

table Question | presses: List<Text>                                 | yes: Str {
  closing      | ["Start your own joint"]                            | "Close it"
  marking_dark | ["Cables", "Njoro trunk #1 (red tube, red strand)"] | "Yes, mark dark"
  undoing      | ["It's live: Nakuru feeder #10", "Undo"]            | "Yes, mark dark"
}

test "a yes counts only for the joint that it was asked about" {
  question = each(Question.all)
  first = open_tab("/")
  second = open_tab("/")
  record(first, ["0.01"])
  press_all(first, question.presses)
  press_all(second, ["Menu", "Open the example", "Close it"])
  saved = second.stored(:unsent, "job")
  first.click(question.yes)
  expect second.stored(:unsent, "job") == saved
  expect first.has_text(css("body"), "Another tab has changed the joint")
}

// This tab's reading of 0.02 isn't saved, and the browser then has room again.
fn open_with_unsaved_work() -> BrowserTab {
  tab = open_tab("/")
  tab.set_storage_full(true)
  record(tab, ["0.02"])
  tab.set_storage_full(false)
  tab
}

test "a tab with unsaved work doesn't save over another tab's reading, and keeps its own" {
  tab = open_with_unsaved_work()
  other = open_tab("/")
  record(other, ["0.07"])
  record(tab, ["0.03"])
  expect other.texts(css(".slot .sleeve"))[4..6] == ["0.07", "To splice"]
  expect tab.texts(css(".slot .sleeve"))[4..6] == ["0.02", "0.03"]
  expect tab.has_text(css("#unsaved"), "Another tab has changed the joint")
}

test "no control saves over work that its tab hasn't shown, even after a save has failed" {
  set_time_limit(2m)
  presses = each(Control.all).presses
  tab = open_tab("/")
  tab.set_storage_full(true)
  mark_live(tab, "Njoro trunk", "40")
  press_all(tab, presses[..presses.size - 1])
  tab.set_storage_full(false)
  if each(true, false) {
    miss_a_live_mark(tab)
  } else {
    mark_live(open_tab("/"), "Njoro trunk", "9")
  }

  saved = tab.stored(:unsent, "job")
  tab.click(presses[presses.size - 1])
  if tab.is_visible("Close it") { tab.click("Close it") }
  expect tab.stored(:unsent, "job") == saved and tab.is_visible(css("#unsaved"))
}

test "another tab's look at a slot ends an answer, but doesn't keep unsaved work from being saved" {
  tab = open_tab("/")
  tab.set_storage_full(true)
  mark_live(tab, "Njoro trunk", "17")
  press_all(tab, ["Tray 2 0/6", "Both are dark"])
  tab.set_storage_full(false)
  tab.hide()
  if each(true, false) {
    open_tab("/").click("Slot 2: Done")
  } else {
    save_unheard(tab, other => other.click("Slot 2: Done"))
  }

  tab.show()
  tab.click("Both are dark")
  record(tab, ["0.03"])
  expect open_tab("/").is_visible("Slot 1: In service") and not tab.is_visible(css("#unsaved"))
}
