// A ring that has a live strand may have light in any of the others.
import test_tabs { BrowserTab, css, open_tab, wait }
import ./steps {
  in_hand, mark_live, press_all, record, report_break, save_and_reopen, save_unheard,
}

with test_tabs

// The example, with the ring's first splice in service and its second in hand.
fn open_lit_ring() -> BrowserTab {
  tab = open_tab("/")
  tab.click("Tray 2 0/6")
  record(tab, ["0.03"])
  mark_live(tab, "Nakuru feeder", "17")
  tab
}

fn offers_a_cut(tab: BrowserTab) -> Bool { tab.count(css("#loss, .electrodes")) > 0 }

fn asks_for_a_test(tab: BrowserTab) -> Bool {
  not offers_a_cut(tab) and tab.is_visible("Both are dark")
}

fn test_and_record(tab: BrowserTab, loss: Str) {
  tab.click("Both are dark")
  record(tab, [loss])
}

test "each try on a lit ring waits for a test for light, and a bad one gets a redo" {
  tab = open_lit_ring()
  expect tab.is_visible("Slot 1: In service") and in_hand(tab) == "Tray 2, slot 2: To splice"
  expect asks_for_a_test(tab)
  expect tab.has_text(css(".light-test"), "Nakuru feeder #17 (orange tube, slate strand) is live")

  test_and_record(tab, "0.9")
  expect in_hand(tab) == "Tray 2, slot 2: Redo" and asks_for_a_test(tab)
  expect tab.has_text(css("#splice"), "Its route loses 0.93 dB, and is allowed 0.20 dB.")

  test_and_record(tab, "0.04")
  expect in_hand(tab) == "Tray 2, slot 3: To splice" and offers_a_cut(tab)
  expect not tab.is_visible("Both are dark")
  tab.click("Slot 2: In service")
  expect tab.is_visible("0.07 of 0.20 dB used by 2 splices in series")
  expect tab.texts(css(".length")) == ["112 cm left", "88 cm left"]
}

test "a redo is still due after a reload and in a file, until the splice is kept" {
  tab = open_lit_ring()
  test_and_record(tab, "0.9")
  tab.reload()
  save_and_reopen(tab)
  expect in_hand(tab) == "Tray 2, slot 2: Redo" and asks_for_a_test(tab)
  press_all(tab, ["Keep it anyway", "Slot 2: In service"])
  expect tab.is_visible("0.93 of 0.20 dB used by 2 splices in series")
}

fn expect_in_service(tab: BrowserTab) {
  expect in_hand(tab) == "Tray 2, slot 2: In service"
  expect not offers_a_cut(tab) and tab.count(css(".light-test")) == 0
  expect not tab.has_text(css("#splice"), "needs a redo")
}

test "a wider allowance puts the splice in service, and a tighter one doesn't take it out" {
  tab = open_lit_ring()
  test_and_record(tab, "0.9")
  for allowance in ["1", "0.20"] {
    press_all(tab, ["Plan", "Edit Egerton ring"])
    tab.type("Allowance, in dB", allowance)
    press_all(tab, ["Save", "Splice"])
    expect_in_service(tab)
  }
}

test "a further live strand on the ring puts the splice in service" {
  tab = open_lit_ring()
  test_and_record(tab, "0.9")
  mark_live(tab, "Ngata spur", "1")
  expect_in_service(tab)
}

test "a reading is corrected without a test, and Undo asks before it ends the service that follows" {
  tab = open_lit_ring()
  test_and_record(tab, "0.9")
  tab.click("Correct the reading, without cutting")
  tab.type("Corrected loss", "0.09")
  tab.click("Correct")
  expect tab.is_visible("Slot 2: In service")
  press_all(tab, ["Undo", "Yes, take out of service"])
  expect in_hand(tab) == "Tray 2, slot 2: Redo" and asks_for_a_test(tab)
}

test "a splice that isn't called for a redo is tested too, before it's spliced again" {
  tab = open_tab("/")
  tab.click("Tray 2 0/6")
  mark_live(tab, "Ngata spur", "10")
  press_all(tab, ["Plan", "Edit Ngata cabinet"])
  tab.type("Its splices are", "series")
  press_all(tab, ["Save", "Splice", "Slot 3: To splice"])
  test_and_record(tab, "0.9")
  tab.click("Slot 4: To splice")
  test_and_record(tab, "0.3")
  press_all(tab, ["Slot 4: Done", "Splice it again"])
  expect asks_for_a_test(tab)
  test_and_record(tab, "0.01")
  expect tab.is_visible("Slot 4: In service")
}

test "a joint that an earlier version saved opens with its bad splice still in service" {
  tab = open_lit_ring()
  test_and_record(tab, "0.9")
  saved = tab.stored(:unsent, "job") else panic("a reading is saved")
  tab.store(:unsent, "job", saved.replace(`,"provisional":[{"tray":2,"position":2}]`, ""))
  tab.reload()
  expect_in_service(tab)
}

type Meanwhile =
  | reload
  | bad_try
  | undone_try
  | snap
  | mark_elsewhere
  | undone_mark
  | undo_and_restore
  | other_tab
  | other_tab_undoes
  | same_joint_opened

fn let_happen(tab: BrowserTab, meanwhile: Meanwhile) {
  match meanwhile {
    :reload => tab.reload()
    :bad_try => record(tab, ["0.9"])
    :undone_try => {
      record(tab, ["0.9"])
      tab.click("Undo")
    }
    :snap => report_break(tab, "Ngata spur #2", 100)
    :mark_elsewhere => mark_live(tab, "Njoro trunk", "40")
    :undone_mark => {
      mark_live(tab, "Njoro trunk", "40")
      press_all(tab, ["Undo", "Yes, mark dark"])
    }
    :undo_and_restore => press_all(tab, ["Undo", "Yes, mark dark", "Restore"])
    :other_tab => mark_live(open_tab("/"), "Njoro trunk", "40")
    :other_tab_undoes => let_happen(open_tab("/"), :undone_mark)
    :same_joint_opened => {
      save_and_reopen(tab)
      tab.click("Tray 2 1/6")
    }
  }
}

test "whatever happens after an answer, a lit ring isn't offered for cutting without a fresh one" {
  set_time_limit(2m)
  tab = open_lit_ring()
  expect not offers_a_cut(tab)
  tab.click("Both are dark")
  expect offers_a_cut(tab)
  let_happen(tab, each(Meanwhile.all))
  expect tab.is_visible("Tray 2, slot 2") and asks_for_a_test(tab)
}

test "an answer is for its own splice, and lapses at a look at another" {
  tab = open_tab("/")
  mark_live(tab, "Ngata spur", "7")
  press_all(tab, ["Plan", "Edit Ngata cabinet"])
  tab.type("Its splices are", "series")
  press_all(tab, ["Save", "Splice", "Tray 2 0/6", "Slot 4: To splice", "Both are dark"])
  expect tab.is_focused("Measured loss")
  tab.click("Slot 5: To splice")
  expect asks_for_a_test(tab)
  tab.click("Slot 4: To splice")
  expect asks_for_a_test(tab)
  test_and_record(tab, "0.01")

  // A second Enter mustn't answer for the next splice.
  tab.press("enter")
  expect in_hand(tab) == "Tray 2, slot 5: To splice" and asks_for_a_test(tab)
}

test "an answer lapses at another slot and after 30 minutes, but not at another screen" {
  set_time_limit(2m)
  tab = open_tab("/")
  mark_live(tab, "Njoro trunk", "17")
  press_all(tab, ["Tray 2 0/6", "Both are dark", "Tray 1 4/12"])
  expect in_hand(tab) == "Tray 1, slot 5: To splice"
  tab.click("Tray 2 0/6")
  expect asks_for_a_test(tab)

  saved = tab.stored(:unsent, "job")
  press_all(tab, ["Both are dark", "Find"])
  wait(29m)
  tab.click("Splice")
  expect tab.is_visible("Measured loss")
  wait(2m)
  expect in_hand(tab) == "Tray 2, slot 1: To splice" and asks_for_a_test(tab)
  expect tab.stored(:unsent, "job") == saved
}

test "an answer doesn't count if the tab has missed a live mark" {
  tab = open_lit_ring()
  save_unheard(tab, other => other.click("It's live: Njoro trunk #17"))
  tab.click("Both are dark")
  expect in_hand(tab) == "Tray 2, slot 2: Needs a spare" and not offers_a_cut(tab)
}
