// A browser that's full can't keep the work.
import test_tabs { BrowserTab, css, open_tab, role, wait }
import ./steps {
  change_route, choose, enter_existing, in_hand, mark_live, open_file, open_phone, press_all,
  record, report_break, sheet,
}

with test_tabs

fn dismiss_all(tab: BrowserTab) {
  while tab.is_visible(role(:button, "Dismiss")) { tab.click("Dismiss") }
}

fn warns(tab: BrowserTab) -> Bool {
  tab.texts(role(:alert)).any(text => text.contains("Reloading or closing the page will lose work"))
}

test "every screen warns of unsaved readings, until the browser has saved them" {
  set_time_limit(2m)
  tab = open_tab("/")
  tab.resize(each(1280, 390), 800)
  tab.set_storage_full(true)
  for loss in ["0.03", "0.04", "0.05"] {
    record(tab, [loss])
    dismiss_all(tab)
  }

  for screen in ["Cables", "Plan", "Diagram", "Find", "Splice"] {
    tab.click(screen)
    expect warns(tab) and not tab.overflows_horizontally(css("html"))
    warning = tab.bounding_box(css("#unsaved"))
    controls = tab.bounding_boxes(css(":is(button, input, select):not(#unsaved *)"))
    expect not controls.any(control => control.overlaps(warning))
    tab.set_printing(true)
    expect not warns(tab) and not tab.has_text(css("body"), "saved")
    tab.set_printing(false)
  }

  tab.click("Save to a file")
  other = open_tab("/", browser: "other")
  open_file(other, tab.downloads()[0].body)
  expect other.is_visible("7 of 18 splices finished") and warns(tab)

  tab.set_storage_full(false)
  record(tab, ["0.02"])
  expect not warns(tab)
  tab.reload()
  expect tab.is_visible("8 of 18 splices finished") and in_hand(tab) == "Tray 1, slot 9: To splice"
}

type Change = reading | snap | mark | form | existing | reroute | undo | other_joint

fn make(tab: BrowserTab, change: Change) {
  tab.click("Splice")
  match change {
    :reading => record(tab, ["0.02"])
    :snap => report_break(tab, "Nakuru feeder #10", 20)
    :mark => mark_live(tab, "Njoro trunk", "12")
    :form => {
      press_all(tab, ["Plan", "Edit Egerton ring"])
      tab.type("Name", "Loop")
      tab.click("Save")
    }
    :existing => enter_existing(tab, 40, 40, 3, 1)
    :reroute => change_route(tab, 1, [1], 3)
    :undo => tab.click("Undo")
    :other_joint => {
      choose(tab, "Open the example")
      tab.click("Close it")
    }
  }
}

// Whether a reload would lose anything, going by what a new tab finds in the browser.
fn would_lose_work(tab: BrowserTab) -> Bool {
  fresh = open_tab("/")
  found = sheet(fresh)
  fresh.close()
  sheet(tab) != found
}

test "whatever the change, the page warns for just as long as a reload would lose it" {
  set_time_limit(2m)
  tab = open_tab("/")
  record(tab, ["0.01"])
  expect not would_lose_work(tab) and not warns(tab)
  tab.set_storage_full(true)
  make(tab, each(Change.all))
  dismiss_all(tab)
  tab.press("escape")
  tab.hide()
  wait(8h)
  tab.show()
  expect would_lose_work(tab) and warns(tab)

  // Room alone saves nothing.
  tab.set_storage_full(false)
  expect would_lose_work(tab) and warns(tab)
  mark_live(tab, "Ngata spur", "7")
  expect not would_lose_work(tab) and not warns(tab)
}

fn is_in_sight(tab: BrowserTab) -> Bool {
  wait(1s)
  warning = tab.bounding_box(css("#unsaved"))
  warning.y >= 0.0
    and warning.y + warning.height <= 600.0
    and not warning.overlaps(tab.bounding_box(css(".toast")))
}

test "a phone scrolls to the warning when it appears, and after each reading" {
  set_time_limit(2m)
  tab = open_phone(height: 600)
  tab.set_storage_full(true)
  press_all(tab, ["Cables", "Ngata spur #12 (orange tube, white strand)"])
  expect is_in_sight(tab)
  tab.click("Splice")
  record(tab, ["0.03"])
  expect is_in_sight(tab)
}

test "the warning offers a file only once the joint has a cable" {
  tab = open_tab("/")
  tab.set_storage_full(true)
  tab.click("Start your own joint")
  expect warns(tab) and tab.is_disabled("Save to a file")
  tab.click("Add a cable")
  tab.type("Name", "West")
  tab.click("Save")
  expect warns(tab) and tab.is_enabled("Save to a file")
}
