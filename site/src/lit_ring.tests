// A ring that has a live strand may have light in any of the others.
import test_tabs { BrowserTab, css, open_tab }
import ./steps { in_hand, mark_live, record }

with test_tabs

// The example, with the ring's first splice in service and its second in hand.
fn open_lit_ring() -> BrowserTab {
  tab = open_tab("/")
  tab.click("Tray 2 0/6")
  record(tab, ["0.03"])
  mark_live(tab, "Nakuru feeder", "17")
  tab
}

fn offers_a_cut(tab: BrowserTab) -> Bool { tab.count(css("#loss, .electrodes")) > 0 }

fn asks_for_a_test(tab: BrowserTab) -> Bool {
  not offers_a_cut(tab) and tab.is_visible("Both are dark")
}

fn test_and_record(tab: BrowserTab, loss: Str) {
  tab.click("Both are dark")
  record(tab, [loss])
}

test "each try on a lit ring waits for a test for light, and a bad one gets a redo" {
  tab = open_lit_ring()
  expect tab.is_visible("Slot 1: In service") and in_hand(tab) == "Tray 2, slot 2: To splice"
  expect asks_for_a_test(tab)
  expect tab.has_text(css(".light-test"), "Nakuru feeder #17 (orange tube, slate strand) is live")

  test_and_record(tab, "0.9")
  expect in_hand(tab) == "Tray 2, slot 2: Redo" and asks_for_a_test(tab)
  expect tab.has_text(css("#splice"), "Its route loses 0.93 dB, and is allowed 0.20 dB.")

  test_and_record(tab, "0.04")
  expect in_hand(tab) == "Tray 2, slot 3: To splice" and offers_a_cut(tab)
  expect not tab.is_visible("Both are dark")
  tab.click("Slot 2: In service")
  expect tab.is_visible("0.07 of 0.20 dB used by 2 splices in series")
  expect tab.texts(css(".length")) == ["112 cm left", "88 cm left"]
}
