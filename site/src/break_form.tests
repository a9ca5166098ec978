// An It broke form may stay open while another tab works.
import test_tabs { BrowserTab, css, open_tab }
import ./steps {
  change_route, choose, enter_existing, in_hand, mark_live, press_all, record, report_break,
  save_unheard,
}

with test_tabs

fn open_form() -> BrowserTab {
  tab = open_tab("/")
  tab.click("It broke: Nakuru feeder #9")
  tab.type("Length left, in cm", "20")
  tab
}

fn breaks(tab: BrowserTab) -> List<Text> {
  tab.texts(css(".history li")).filter(line => line.contains("broke"))
}

test "a break isn't recorded on the spare that another tab has moved to" {
  tab = open_form()
  other = open_tab("/")
  report_break(other, "Nakuru feeder #9", 20)
  other.click("Move to #19")
  record(other, ["0.3"])
  tab.click("Record the break")
  expect breaks(other) == ["Nakuru feeder #9 broke, with 20 cm left"]
  expect tab.has_text(css(".problem"), "Another tab has changed the splice")
  tab.click("Cancel")
  expect in_hand(tab) == "Tray 1, slot 5: Redo" and tab.texts(css(".bench text")) == ["0.30 dB"]
  expect tab.texts(css(".end-panel h3, .length"))[..2] == ["Nakuru feeder #19", "68 cm left"]
}

test "a live mark elsewhere doesn't stop a break" {
  tab = open_form()
  mark_live(open_tab("/"), "Ngata spur", "12")
  tab.click("Record the break")
  expect breaks(tab) == ["Nakuru feeder #9 broke, with 20 cm left"]
  expect in_hand(tab) == "Tray 1, slot 5: Needs a spare"
}

// What another tab may do, and whether that changes the form's splice.
table Change         | is_to_the_splice: Bool {
  finished           | true
  bad_try            | true
  shorter_break      | true
  other_end_broke    | true
  moved              | true
  other_end_moved    | true
  rerouted           | true
  gave_way           | true
  removed            | true
  like_joint_opened  | true
  new_joint          | true
  other_slot_chosen  | false
  other_splice_made  | false
  marked_elsewhere   | false
  existing_elsewhere | false
  more_slack         | false
}

fn make(tab: BrowserTab, change: Change) {
  match change {
    :finished => record(tab, ["0.03"])
    :bad_try => record(tab, ["0.3"])
    :shorter_break => report_break(tab, "Nakuru feeder #9", 10)
    :other_end_broke => report_break(tab, "Njoro trunk #9", 80)
    :moved => press_all(tab, ["It's live: Nakuru feeder #9", "Move to #19"])
    :other_end_moved => press_all(tab, ["It's live: Njoro trunk #9", "Move to #18"])
    :rerouted => change_route(tab, 1, [5], 3)
    :gave_way => enter_existing(tab, 40, 40, 1, 5)
    :removed => press_all(tab, ["Plan", "Select Tray 1, slot 5", "Remove selected"])
    :like_joint_opened => choose(tab, "Open the example")
    :new_joint => tab.click("Start your own joint")
    :other_slot_chosen => tab.click("Tray 2 0/6")
    :other_splice_made => {
      tab.click("Slot 6: To splice")
      record(tab, ["0.03"])
    }
    :marked_elsewhere => mark_live(tab, "Ngata spur", "12")
    :existing_elsewhere => enter_existing(tab, 40, 40, 1, 6)
    :more_slack => {
      press_all(tab, ["Cables", "Edit Nakuru feeder"])
      tab.type("Slack, in cm", "99")
      tab.click("Save")
    }
  }
}

test "whatever another tab does, a break is recorded on its own strand, or the page says why not" {
  set_time_limit(2m)
  change = each(Change.all)
  tab = open_form()
  if each(true, false) {
    make(open_tab("/"), change)
  } else {
    save_unheard(tab, other => make(other, change))
  }

  expect tab.texts(css(".form-dialog h2")) == ["Nakuru feeder #9 broke"]
  saved = tab.stored(:unsent, "job")
  tab.click("Record the break")
  if change.is_to_the_splice {
    // Pressing again doesn't get past it.
    tab.click("Record the break")
    expect tab.stored(:unsent, "job") == saved
    expect tab.has_text(css(".problem"), "Another tab has changed the splice")
    expect tab.texts(css(".form-dialog h2")) == ["Nakuru feeder #9 broke"]
  } else {
    expect in_hand(tab) == "Tray 1, slot 5: Needs a spare" and tab.count(css(".form-dialog")) == 0
    expect breaks(tab) == ["Nakuru feeder #9 broke, with 20 cm left"]
  }
}

test "a strand that another tab has marked live isn't recorded as broken" {
  tab = open_form()
  mark_live(open_tab("/"), "Nakuru feeder", "9")
  saved = tab.stored(:unsent, "job")
  tab.click("Record the break")
  expect tab.stored(:unsent, "job") == saved
  expect tab.is_visible("Nakuru feeder #9 (blue tube, yellow strand) is live.")
}
