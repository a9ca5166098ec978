// A phone freezes a tab that's out of sight, which then misses what another tab saves.
import test_tabs { BrowserTab, css, open_tab }
import ./steps { in_hand }

with test_tabs

// Another tab finds light in the splice in hand, and this one doesn't hear of it.
fn miss_a_live_mark(tab: BrowserTab) {
  other = open_tab("/", browser: "other")
  other.store(:unsent, "job", tab.stored(:unsent, "job"))
  other.click("Splice")
  other.click("It's live: Njoro trunk #9")
  tab.store(:unsent, "job", other.stored(:unsent, "job"), is_heard: false)
}

test "a look at a slot doesn't erase a live mark that the tab has missed" {
  tab = open_tab("/")
  miss_a_live_mark(tab)
  tab.click("Slot 2: Done")
  tab.reload()
  tab.click("Cables")
  expect tab.texts(css("p.lit"))[1] == "Live: 1–4, 9, 21–22"
}

test "a tab that wakes doesn't offer a strand that was marked live while it slept" {
  tab = open_tab("/")
  tab.hide()
  miss_a_live_mark(tab)
  tab.show()
  expect in_hand(tab) == "Tray 1, slot 5: Needs a spare"
}
