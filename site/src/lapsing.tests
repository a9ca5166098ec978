// How long Both are dark counts for.
import clock { FakeClock }
import test_tabs { BrowserTab, css, open_tab, role, wait }
import ./steps { enter_existing, in_hand, mark_live }

with test_tabs

fn offers_a_cut(tab: BrowserTab) -> Bool {
  tab.count(css("#loss, .electrodes, .cut")) > 0 or tab.is_visible(role(:button, "Opened"))
}

fn asks_for_a_test(tab: BrowserTab) -> Bool {
  not offers_a_cut(tab) and tab.is_enabled("Both are dark")
}

test "an answer lapses at another slot and after 30 minutes, but not at another screen" {
  tab = open_tab("/")
  mark_live(tab, "Njoro trunk", "17")
  for press in ["Tray 2 0/6", "Both are dark", "Tray 1 4/12"] { tab.click(press) }
  expect in_hand(tab) == "Tray 1, slot 5: To splice"
  tab.click("Tray 2 0/6")
  expect asks_for_a_test(tab)

  saved = tab.stored(:unsent, "job")
  for press in ["Both are dark", "Find"] { tab.click(press) }
  wait(29m)
  tab.click("Splice")
  expect tab.is_visible("Measured loss")
  wait(2m)
  expect in_hand(tab) == "Tray 2, slot 1: To splice" and asks_for_a_test(tab)
  expect tab.stored(:unsent, "job") == saved
}

test "an opening's answer lapses while the phone sleeps" with Clock = FakeClock() {
  tab = open_tab("/")
  enter_existing(tab, 9, 40, 3, 1)
  tab.click("Splice")
  expect in_hand(tab) == "Tray 1, slot 5: Open first"
  tab.click("Both are dark")
  expect tab.is_visible("Opened")
  tab.hide()
  Clock.jump_after(0s, 31m)
  tab.show()
  expect asks_for_a_test(tab)
  for press in ["Both are dark", "Opened"] { tab.click(press) }
  expect in_hand(tab) == "Tray 1, slot 5: To splice"
}
