// The page on a phone that's 390 px wide.
import test_tabs { BrowserTab, css, wait }
import ./steps { mark_live, open_phone, press_all, record }

with test_tabs

fn is_covered(tab: BrowserTab, target: Str) -> Bool {
  notices = tab.bounding_boxes(css(".toast"))
  tab.bounding_boxes(target).any(box => notices.any(notice => notice.overlaps(box)))
}

test "one notice shows at a time, clear of the move to a spare and of the route's budget" {
  set_time_limit(2m)
  tab = open_phone(has_touch: each(true, false))
  tab.click("Tray 2 0/6")
  record(tab, ["0,03"])
  tab.click("It's live: Ngata spur #2")
  wait(500ms)
  expect not is_covered(tab, "Move to #3") and not is_covered(tab, css(".allowance"))
  expect tab.count(css(".toast")) == 1 and tab.has_text(css(".toast"), "Marked Ngata spur #2 live.")
}

fn expect_card_is_clear(tab: BrowserTab) {
  wait(500ms)
  expect tab.count(css(".toast")) == 1
  expect not is_covered(
    tab,
    css("#splice :is(h2, button, input, select, .call, .allowance), .top button"),
  )
}

test "whatever is done to a splice, its one notice is clear of the card and of Undo" {
  set_time_limit(2m)
  tab = open_phone(has_touch: each(true, false))
  tab.click("Tray 2 0/6")
  record(tab, ["0.03"])
  expect_card_is_clear(tab)
  mark_live(tab, "Nakuru feeder", "17")
  expect_card_is_clear(tab)
  tab.click("Both are dark")
  record(tab, ["0.9"])
  expect_card_is_clear(tab)
  for press in ["Undo", "Restore", "Keep it anyway", "It's live: Ngata spur #7", "Move to #11"] {
    tab.click(press)
    expect_card_is_clear(tab)
  }

  wait(6s)
  expect tab.count(css(".toast")) == 0
}

// The smallest line of text in the trays. One of 12 px type is about 14 px high.
fn smallest_label(tab: BrowserTab) -> F64 {
  labels = tab.bounding_boxes(css(".drawing :is(.slot, .strand, .sleeve)"))
  labels.map(box => box.height).min() else 0.0
}

test "the diagram can be read without zooming, and its lists have the full width" {
  set_time_limit(2m)
  tab = open_phone()
  tab.click("Diagram")
  expect smallest_label(tab) >= 14.0
  full = tab.bounding_box(css(".totals")).width
  expect tab.bounding_boxes(css(".columns > .card")).map(box => box.width) == [full, full]
}

test "at any width, with the longest names, the trays are legible and nothing is cut off" {
  set_time_limit(2m)
  tab = open_phone()
  press_all(tab, ["Cables", "Edit Njoro trunk"])
  tab.type("Name", "Njoro_trunk_by_way_of_Egerton_University_and_Mau_Narok")
  press_all(tab, ["Save", "Diagram"])
  for width in [320, 390, 600, 800, 895, 896, 1280] {
    tab.resize(width, 800)
    wait(100ms)
    expect smallest_label(tab) >= if width < 896 { 14.0 } else { 10.0 }
    frame = tab.bounding_boxes(css(".drawing"))[0]
    for label in tab.bounding_boxes(css(".drawing :is(.slot, .strand, .sleeve)")) {
      expect frame.x <= label.x and label.x + label.width <= frame.x + frame.width + 0.5
    }
  }
}

test "a phone's rows give each splice's slot, route, strands, loss and moves" {
  set_time_limit(2m)
  tab = open_phone()
  record(tab, ["0.2"])
  press_all(tab, ["Keep it anyway", "It's live: Njoro trunk #10", "Move to #18", "Diagram"])

  rows = tab.texts(css(".tray-rows li"))
  expect rows.size == 18
  expect rows[2]
    == "Slot 3 Njoro exchange 0.04 dB Nakuru feeder #18 Orange tube White strand Njoro trunk #7 Red tube Brown strand Nakuru feeder #7 (blue tube, red strand): too short, moved to #18"
  expect tab.texts(css(".tray-rows .sleeve"))[3..6] == ["0.03 dB", "0.20 dB, over", "Not spliced"]
  expect tab.texts(css(".tray-rows .given-up.right"))
    == ["Njoro trunk #10 (green tube, green strand): live, moved to #18"]

  tab.set_printing(true)
  expect tab.is_visible(css(".tray-diagram")) and not tab.is_visible(css(".tray-rows"))
}

test "a finger on a tray scrolls the page" {
  set_time_limit(2m)
  tab = open_phone()
  tab.click("Diagram")
  row = css("[aria-label^='The splices of tray 1,'] li:first-child")
  top = tab.bounding_box(row).y
  tab.finger_down(row, 100.0, 60.0)
  tab.finger_move(row, 100.0, -200.0)
  tab.finger_up()
  expect tab.bounding_box(row).y < top - 100.0
}
