// Opening an existing splice, for a planned one that waits for it.
import test_tabs { css, in_row, open_tab, wait }
import ./steps {
  asks_for_a_test, begin_spur, enter_existing, fill, in_hand, mark_live, offers_a_cut, open_phone,
  plan_row, press_all, record,
}

with test_tabs

test "the guide leads through a test and an opening, and then through the splices that waited" {
  tab = begin_spur(open_tab("/"))
  expect tab.is_visible("Slot 1: Open first") and tab.is_visible("Slot 2: Open first")
  expect tab.texts(css(".opening h3")) == [
    "It waits for the existing splice in tray 3, slot 1",
    "Nakuru feeder #17",
    "Njoro trunk #17",
  ]
  expect tab.texts(css(".opening .tile"))
    == ["Orange tube", "Slate strand", "Blue tube", "Red strand"]
  expect tab.texts(css(".opening button")) == ["It's live", "It's live", "Both are dark"]
  expect asks_for_a_test(tab)

  tab.click("Both are dark")
  expect tab.has_text(css(".cut"), "Cut the splice in tray 3, slot 1.")
  tab.click("Opened")
  expect tab.is_visible("Slot 1: To splice") and tab.is_visible("Slot 2: To splice")
  expect tab.texts(css(".length")) == ["72 cm left", "120 cm left"]
    and tab.is_focused("Measured loss")
  record(tab, ["0.03", "0.04"])
  tab.click("Plan")
  expect tab.is_visible("Total in series: 0.07 of 0.20 dB")
    and plan_row(tab, "Tray 3, slot 1") == ""
}

test "the guide comes to a waiting splice in its usual turn" {
  tab = open_tab("/")
  enter_existing(tab, 10, 40, 3, 1)
  tab.click("Splice")
  record(tab, ["0.03"])
  expect in_hand(tab) == "Tray 1, slot 6: Open first" and asks_for_a_test(tab)
}

test "light at the test puts the existing splice in service, and those that waited need spares" {
  tab = begin_spur(open_tab("/"))
  tab.click("It's live: Njoro trunk #17")
  expect tab.is_visible("Slot 1: Needs a spare") and tab.is_visible("Slot 2: Needs a spare")
  expect tab.is_visible("Nakuru feeder #17 is live. Don't cut it.")
  expect not offers_a_cut(tab) and not tab.is_visible("Both are dark")
  tab.click("Move to #19")
  expect asks_for_a_test(tab)
  expect tab.has_text(css(".light-test"), "Njoro trunk #17 (blue tube, red strand) is live")

  tab.click("Plan")
  tab.click(in_row("Tray 3, slot 1", css("input")))
  tab.click("Remove selected")
  expect plan_row(tab, "Tray 3, slot 1").ends_with("In service")
}

test "each opening takes its own answer, and so does the try that follows on a lit ring" {
  tab = open_tab("/")
  enter_existing(tab, 40, 17, 3, 1)
  tab.click("Add existing splices")
  fill(tab, [
    ("From strand number", "41"),
    ("To cable", "3"),
    ("To strand number", "2"),
    ("Tray", "3"),
    ("First slot", "2"),
  ])
  tab.click("Save")
  mark_live(tab, "Ngata spur", "1")
  press_all(tab, ["Tray 2 0/6", "Slot 2: Open first"])
  for place in ["tray 3, slot 2", "tray 3, slot 1"] {
    expect tab.is_visible("It waits for the existing splice in {place}") and asks_for_a_test(tab)
    press_all(tab, ["Both are dark", "Opened"])

    // A second Enter mustn't answer the next test.
    tab.press("enter")
  }

  expect in_hand(tab) == "Tray 2, slot 2: To splice" and asks_for_a_test(tab)
}

test "a splice can be planned on an existing one's strand, and the form says that it will wait" {
  tab = open_tab("/")
  enter_existing(tab, 40, 40, 3, 1)
  tab.click("Add splices")
  fill(tab, [("From strand number", "40"), ("To cable", "3"), ("To strand number", "11")])
  expect tab.is_visible("1 splice will wait for an existing one to be opened.")
  tab.click("Add to the plan")
  expect plan_row(tab, "Tray 2, slot 7").ends_with("Ngata spur #11 Orange / Slate Open first")
}

test "on a phone, the opening fits, and its two buttons are apart and clear of the notice" {
  set_time_limit(2m)
  tab = begin_spur(open_phone())
  wait(500ms)
  answer = tab.bounding_box("Both are dark")
  tab.tap("Both are dark")
  expect not tab.overflows_horizontally(css("html"))
  opened = tab.bounding_box("Opened")
  expect not opened.overlaps(answer) and not opened.overlaps(tab.bounding_box(css(".toast")))
  tab.tap("Opened")
  expect in_hand(tab) == "Tray 2, slot 1: To splice"
}

test "the plan, the guide and the diagram follow as another tab displaces, opens and undoes" {
  set_time_limit(2m)
  other = open_tab("/")
  tab = open_tab("/")
  tab.click("Tray 2 0/6")
  tab.click(each("Plan", "Splice", "Diagram"))
  before = tab.screen().cut_text("[Find]").1
  enter_existing(other, 17, 17, 2, 1)
  expect tab.screen().cut_text("[Find]").1 != before
  press_all(other, ["Splice", "Slot 7: Open first", "Both are dark", "Opened", "Undo", "Undo"])
  expect tab.screen().cut_text("[Find]").1 == before
}

test "no screen panics under random use of a joint with existing splices" {
  set_time_limit(5m)
  tab = open_tab("/")
  enter_existing(tab, 22, 22, 2, 3, count: 2)
  _ = begin_spur(tab)
  tab.click(each("Plan", "Splice"))
  tab.run_random_steps(60)
}
