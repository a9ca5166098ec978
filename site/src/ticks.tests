// A tick on Plan is for a splice, and not for its slot.
import test_tabs { BrowserTab, css, open_tab }
import ./steps { enter_existing, plan_row }

with test_tabs

fn tick(tab: BrowserTab, positions: [Int]) {
  tab.click("Plan")
  for position in positions { tab.click("Select Tray 1, slot {position}") }
}

fn ticked(tab: BrowserTab) -> List<Text> {
  tab.texts(css("tbody tr:has(input:checked)")).map(row => "{row.words().list()[..4].join(" ")}")
}

test "a tick doesn't pass to the existing splice that takes its slot" {
  tab = open_tab("/")
  tick(tab, [6, 7])
  enter_existing(tab, 40, 40, 1, 6)
  expect ticked(tab) == ["Tray 1, slot 7"]
  tab.click("Remove selected")
  expect tab.is_visible("Removed 1 splice.") and plan_row(tab, "Tray 1, slot 7") == ""
  expect not tab.has_text(css("tbody"), "#11 ")
  expect plan_row(tab, "Tray 1, slot 6").starts_with("Existing splice Nakuru feeder #40 ")
  expect plan_row(tab, "Tray 2, slot 7")
    == "Njoro exchange Nakuru feeder #10 Blue / Violet Njoro trunk #10 Green / Green To splice"
}
