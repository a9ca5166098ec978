// When an answer of Both are dark lapses, on a lit ring and at an opening. The tests that make
// the date jump are in lapsing_asleep.tests.
import test_tabs { BrowserTab, css, open_tab, wait }
import ./steps {
  asks_for_a_test, begin_spur, choose, in_hand, mark_live, offers_a_cut, open_lit_ring, press_all,
  record, report_break, save_and_reopen, save_unheard, test_and_record,
}

with test_tabs

type Meanwhile =
  | reload
  | bad_try
  | undone_try
  | undone_opening
  | snap
  | mark_elsewhere
  | undone_mark
  | undo_and_restore
  | other_tab_marks
  | other_tab_looks
  | other_tab_undoes
  | same_joint_opened

fn let_happen(tab: BrowserTab, meanwhile: Meanwhile) {
  match meanwhile {
    :reload => tab.reload()
    :bad_try => record(tab, ["0.9"])
    :undone_try => {
      record(tab, ["0.9"])
      tab.click("Undo")
    }
    :undone_opening => press_all(tab, ["Opened", "Undo"])
    :snap => report_break(tab, "Ngata spur #2", 100)
    :mark_elsewhere => mark_live(tab, "Njoro trunk", "40")
    :undone_mark => {
      mark_live(tab, "Njoro trunk", "40")
      press_all(tab, ["Undo", "Yes, mark dark"])
    }
    :undo_and_restore => press_all(tab, ["Undo", "Yes, mark dark", "Restore"])
    :other_tab_marks => mark_live(open_tab("/"), "Njoro trunk", "40")
    :other_tab_looks => open_tab("/").click("Slot 2: Open first")
    :other_tab_undoes => let_happen(open_tab("/"), :undone_mark)
    :same_joint_opened => {
      save_and_reopen(tab)
      tab.click(css("aside [role=tab]:nth-child(2)"))
    }
  }
}

test "whatever happens after an answer, a lit ring isn't offered for cutting without a fresh one" {
  set_time_limit(2m)
  tab = open_lit_ring()
  expect not offers_a_cut(tab)
  tab.click("Both are dark")
  expect offers_a_cut(tab)
  let_happen(tab, each(Meanwhile.all.filter(it => it is not :undone_opening | :other_tab_looks)))
  expect tab.is_visible("Tray 2, slot 2") and asks_for_a_test(tab)
}

test "whatever happens after an answer, an existing splice isn't opened without a fresh one" {
  set_time_limit(2m)
  tab = begin_spur(open_tab("/"))
  tab.click("Both are dark")
  expect offers_a_cut(tab)
  let_happen(
    tab,
    each(Meanwhile.reload, :undone_opening, :mark_elsewhere, :other_tab_looks, :same_joint_opened),
  )
  expect in_hand(tab).ends_with("Open first") and asks_for_a_test(tab)
}

test "an answer outlasts a refused change, a canceled Undo and a save to a file" {
  tab = open_tab("/")
  mark_live(tab, "Njoro trunk", "17")
  press_all(tab, ["Tray 2 0/6", "Both are dark", "Cables", "Remove Ngata spur"])
  expect tab.is_visible("That can't be removed while it has splices or live strands.")
  press_all(tab, ["Undo", "Cancel"])
  choose(tab, "Save to a file")
  tab.click("Splice")
  expect tab.downloads().size == 1 and tab.is_visible("Measured loss")
  record(tab, ["0.03"])
  expect tab.is_visible("Slot 1: In service")
}

test "an answer doesn't count if the tab has missed a live mark" {
  tab = open_lit_ring()
  save_unheard(tab, other => other.click("It's live: Njoro trunk #17"))
  tab.click("Both are dark")
  expect in_hand(tab) == "Tray 2, slot 2: Needs a spare" and not offers_a_cut(tab)
}

test "an opening isn't recorded if the tab has missed a live mark" {
  tab = begin_spur(open_tab("/"))
  tab.click("Both are dark")
  save_unheard(tab, other => other.click("It's live: Njoro trunk #17"))
  tab.click("Opened")
  expect in_hand(tab) == "Tray 2, slot 1: Needs a spare" and tab.is_visible("Tray 3")
}

test "an answer is for its own splice, and lapses at a look at another" {
  tab = open_tab("/")
  mark_live(tab, "Ngata spur", "7")
  press_all(tab, ["Plan", "Edit Ngata cabinet"])
  tab.type("Its splices are", "series")
  press_all(tab, ["Save", "Splice", "Tray 2 0/6", "Slot 4: To splice", "Both are dark"])
  expect tab.is_focused("Measured loss")
  tab.click("Slot 5: To splice")
  expect asks_for_a_test(tab)
  tab.click("Slot 4: To splice")
  expect asks_for_a_test(tab)
  test_and_record(tab, "0.01")

  // A second Enter mustn't answer for the next splice.
  tab.press("enter")
  expect in_hand(tab) == "Tray 2, slot 5: To splice" and asks_for_a_test(tab)
}

test "an answer lapses at another slot and after 30 minutes, but not at another screen" {
  set_time_limit(2m)
  tab = open_tab("/")
  mark_live(tab, "Njoro trunk", "17")
  press_all(tab, ["Tray 2 0/6", "Both are dark", "Tray 1 4/12"])
  expect in_hand(tab) == "Tray 1, slot 5: To splice"
  tab.click("Tray 2 0/6")
  expect asks_for_a_test(tab)

  saved = tab.stored(:unsent, "job")
  press_all(tab, ["Both are dark", "Find"])
  wait(29m)
  tab.click("Splice")
  expect tab.is_visible("Measured loss")
  wait(2m)
  expect in_hand(tab) == "Tray 2, slot 1: To splice" and asks_for_a_test(tab)
  expect tab.stored(:unsent, "job") == saved
}
