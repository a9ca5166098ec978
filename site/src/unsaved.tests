// A browser that's full can't keep the work.
import test_tabs { BrowserTab, css, open_tab, role, wait }
import ./steps { in_hand, open_file, record }

with test_tabs

fn dismiss_all(tab: BrowserTab) {
  while tab.is_visible(role(:button, "Dismiss")) { tab.click("Dismiss") }
}

fn warns(tab: BrowserTab) -> Bool {
  tab.texts(role(:alert)).any(text => text.contains("Reloading or closing the page will lose work"))
}

test "every screen warns of unsaved readings, until the browser has saved them" {
  set_time_limit(2m)
  tab = open_tab("/")
  tab.resize(each(1280, 390), 800)
  tab.set_storage_full(true)
  for loss in ["0.03", "0.04", "0.05"] {
    record(tab, [loss])
    dismiss_all(tab)
  }

  for screen in ["Cables", "Plan", "Diagram", "Find", "Splice"] {
    tab.click(screen)
    expect warns(tab) and not tab.overflows_horizontally(css("html"))
    warning = tab.bounding_box(css("#unsaved"))
    controls = tab.bounding_boxes(css(":is(button, input, select):not(#unsaved *)"))
    expect not controls.any(control => control.overlaps(warning))
    tab.set_printing(true)
    expect not warns(tab) and not tab.has_text(css("body"), "saved")
    tab.set_printing(false)
  }

  tab.click("Save to a file")
  other = open_tab("/", browser: "other")
  open_file(other, tab.downloads()[0].body)
  expect other.is_visible("7 of 18 splices finished") and warns(tab)

  tab.set_storage_full(false)
  record(tab, ["0.02"])
  expect not warns(tab)
  tab.reload()
  expect tab.is_visible("8 of 18 splices finished") and in_hand(tab) == "Tray 1, slot 9: To splice"
}
