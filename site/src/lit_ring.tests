// A ring that has a live strand may have light in any of the others.
import test_tabs { BrowserTab, css, open_tab }
import ./steps {
  asks_for_a_test, in_hand, mark_live, offers_a_cut, open_lit_ring, press_all, save_and_reopen,
  test_and_record,
}

with test_tabs

test "each try on a lit ring waits for a test for light, and a bad one gets a redo" {
  tab = open_lit_ring()
  expect tab.is_visible("Slot 1: In service") and in_hand(tab) == "Tray 2, slot 2: To splice"
  expect asks_for_a_test(tab)
  expect tab.has_text(css(".light-test"), "Nakuru feeder #17 (orange tube, slate strand) is live")

  test_and_record(tab, "0.9")
  expect in_hand(tab) == "Tray 2, slot 2: Redo" and asks_for_a_test(tab)
  expect tab.has_text(css("#splice"), "Its route loses 0.93 dB, and is allowed 0.20 dB.")

  test_and_record(tab, "0.04")
  expect in_hand(tab) == "Tray 2, slot 3: To splice" and offers_a_cut(tab)
  expect not tab.is_visible("Both are dark")
  tab.click("Slot 2: In service")
  expect tab.is_visible("0.07 of 0.20 dB used by 2 splices in series")
  expect tab.texts(css(".length")) == ["112 cm left", "88 cm left"]
}

test "a redo is still due after a reload and in a file, until the splice is kept" {
  tab = open_lit_ring()
  test_and_record(tab, "0.9")
  tab.reload()
  save_and_reopen(tab)
  expect in_hand(tab) == "Tray 2, slot 2: Redo" and asks_for_a_test(tab)
  press_all(tab, ["Keep it anyway", "Slot 2: In service"])
  expect tab.is_visible("0.93 of 0.20 dB used by 2 splices in series")
}

fn expect_in_service(tab: BrowserTab) {
  expect in_hand(tab) == "Tray 2, slot 2: In service"
  expect not offers_a_cut(tab) and tab.count(css(".light-test")) == 0
  expect not tab.has_text(css("#splice"), "needs a redo")
}

test "a wider allowance puts the splice in service, and a tighter one doesn't take it out" {
  tab = open_lit_ring()
  test_and_record(tab, "0.9")
  for allowance in ["1", "0.20"] {
    press_all(tab, ["Plan", "Edit Egerton ring"])
    tab.type("Allowance, in dB", allowance)
    press_all(tab, ["Save", "Splice"])
    expect_in_service(tab)
  }
}

test "a further live strand on the ring puts the splice in service" {
  tab = open_lit_ring()
  test_and_record(tab, "0.9")
  mark_live(tab, "Ngata spur", "1")
  expect_in_service(tab)
}

test "a reading is corrected without a test, and Undo asks before it ends the service that follows" {
  tab = open_lit_ring()
  test_and_record(tab, "0.9")
  tab.click("Correct the reading, without cutting")
  tab.type("Corrected loss", "0.09")
  tab.click("Correct")
  expect tab.is_visible("Slot 2: In service")
  press_all(tab, ["Undo", "Yes, take out of service"])
  expect in_hand(tab) == "Tray 2, slot 2: Redo" and asks_for_a_test(tab)
}

test "a splice that isn't called for a redo is tested too, before it's spliced again" {
  tab = open_tab("/")
  tab.click("Tray 2 0/6")
  mark_live(tab, "Ngata spur", "10")
  press_all(tab, ["Plan", "Edit Ngata cabinet"])
  tab.type("Its splices are", "series")
  press_all(tab, ["Save", "Splice", "Slot 3: To splice"])
  test_and_record(tab, "0.9")
  tab.click("Slot 4: To splice")
  test_and_record(tab, "0.3")
  press_all(tab, ["Slot 4: Done", "Splice it again"])
  expect asks_for_a_test(tab)
  test_and_record(tab, "0.01")
  expect tab.is_visible("Slot 4: In service")
}

test "a joint that an earlier version saved opens with its bad splice still in service" {
  tab = open_lit_ring()
  test_and_record(tab, "0.9")
  saved = tab.stored(:unsent, "job") else panic("a reading is saved")
  tab.store(:unsent, "job", saved.replace(`,"provisional":[{"tray":2,"position":2}]`, ""))
  tab.reload()
  expect_in_service(tab)
}
