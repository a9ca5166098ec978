import test_tabs { css, open_tab, wait }
import ./steps { enter_existing, press_all, record, report_break }

with test_tabs

const first_tray = "[aria-label='The splices of tray 1']"
const second_tray = "[aria-label='The splices of tray 2']"

test "a tray's strands come out of their own cables and tubes" {
  tab = open_tab("/")
  tab.click("Diagram")
  expect tab.texts(css("{second_tray} .left .cable"))
    == ["Nakuru feeder", "Ngata spur", "Nakuru feeder"]
  expect tab.texts(css("{second_tray} .left .color")) == ["Orange tube", "Blue tube", "Green tube"]
  expect tab.texts(css("{second_tray} .right .cable"))
    == ["Ngata spur", "Njoro trunk", "Ngata spur"]
  expect tab.texts(css("{second_tray} .left .strand")).join(", ")
    == "#17 Slate, #2 Orange, #25 Blue, #26 Orange, #27 Green, #28 Brown"
  expect tab.texts(css("{second_tray} .right .strand")).join(", ")
    == "#1 Blue, #17 Red, #7 Blue, #8 Orange, #9 Green, #10 Brown"
  expect tab.texts(css("{second_tray} .route"))[1..3] == ["Egerton ring", "Ngata cabinet"]
}

test "the diagram records each move, redo and overrun" {
  tab = open_tab("/")
  report_break(tab, "Njoro trunk #9", 20)
  tab.click("Move to #18")
  tab.click("It's live: Njoro trunk #18")
  tab.click("Move to #19")
  record(tab, ["0.5", "0.4", "0.2"])
  tab.click("Keep it anyway")
  tab.click("Diagram")

  expect tab.texts(css(".totals dd")) == ["5 of 18", "0.20 dB", "3", "3"]
  expect tab.texts(css(".sleeve"))[2..6] == ["0.04 dB", "0.03 dB", "0.20 dB, over", "Not spliced"]
  expect tab.texts(css(".given-up.left")) == ["too short, moved to #18"]
  expect tab.texts(css(".given-up.right")) == ["too short, moved to #18", "live, moved to #19"]
  expect tab.texts(css("{first_tray} .right .strand"))[4..8]
    == ["#9 Red", "#18 Green", "#19 Blue", "#10 Green"]
  expect tab.texts(css(".moves li"))[2]
    == "In tray 1, slot 5, Njoro trunk #18 (blue tube, green strand) was live, and was replaced by Njoro trunk #19 (blue tube, blue strand)."
  expect tab.texts(css(".live-strands li"))[1..]
    == ["Njoro trunk: 1–4, 18, 21–22", "Ngata spur: none marked"]

  // Twelve strands on the right reach a sleeve, and the two that were given up stop short.
  expect tab.count(css("{first_tray} .right .coat[d$='H572']")) == 12
  expect tab.count(css("{first_tray} .right .coat[d$='H710']")) == 2
}

test "each strand is drawn in its own color, and level with its own sleeve" {
  tab = open_tab("/")
  tab.click("Diagram")
  for (slot, y, left, right) in [
    (1, 24, "slate", "blue"), (2, 62, "orange", "red"), (6, 214, "brown", "brown"),
  ] {
    expect tab.texts(css("{second_tray} [transform='translate(0 {y})'] .slot")) == ["Slot {slot}"]
    expect tab.count(css("{second_tray} .left .ink-{left} .coat[d$=' {y}H468']")) == 1
    expect tab.count(css("{second_tray} .right .ink-{right} .coat[d$=' {y}H572']")) == 1
  }
}

test "the worst loss is neither the latest nor one that was redone" {
  tab = open_tab("/")
  tab.click("Diagram")
  expect tab.texts(css(".totals dd")) == ["4 of 18", "0.06 dB", "1", "1"]
}

test "the list of live strands has those that a splice in service joins to a marked one" {
  tab = open_tab("/")
  record(tab, ["0.9"])
  tab.click("It's live: Nakuru feeder #9")
  tab.click("Tray 2 0/6")
  record(tab, ["0.03"])
  tab.click("It's live: Njoro trunk #17")
  tab.click("Diagram")
  expect tab.texts(css(".live-strands li"))
    == ["Nakuru feeder: 1–4, 9, 17, 21–22", "Njoro trunk: 1–4, 9, 17, 21–22", "Ngata spur: 1"]
}

test "a tray that's been zoomed in on is printed whole" {
  tab = open_tab("/")
  tab.click("Diagram")
  tab.click(css(".card:has({first_tray}) [aria-label='Zoom in']"))
  wait(1s)
  tab.set_printing(true)
  frame = tab.bounding_box(css(".card:has({first_tray})"))
  expect tab.bounding_box(css(first_tray)).width <= frame.width
}

test "however the diagram has been zoomed and moved, all of each tray is on the paper" {
  set_time_limit(2m)
  (width, keys) = each((1280, "0"), (1280, "+ left up"), (390, "+"), (390, "+ + + right down"))
  tab = open_tab("/")
  tab.resize(width, 800)
  tab.click("Diagram")
  for tray in [first_tray, second_tray] {
    for key in keys.split(' ') { tab.press_in(css(".zoomable-frame:has({tray})"), key) }
  }

  wait(1s)
  tab.set_printing(true)
  for tray in [first_tray, second_tray] {
    card = tab.bounding_box(css(".card:has({tray})"))
    for label in tab.bounding_boxes(css("{tray} text")) {
      expect card.x <= label.x and label.x + label.width <= card.x + card.width
      expect card.y <= label.y and label.y + label.height <= card.y + card.height
    }
  }
}

test "a tall tray is whole on any screen, and in pieces on paper, with no notice over them" {
  set_time_limit(2m)
  tab = open_tab("/")
  tab.resize(each(1280, 390), 800)
  press_all(tab, ["Plan", "Joint settings"])
  tab.type("Splices per tray", "24")
  tab.click("Save")
  enter_existing(tab, 30, 30, 1, 13, count: 4)
  tab.click("Diagram")
  slots = tab.texts(css(".slot"))
  expect slots.size == 22 and tab.texts(css("h2"))[..2] == ["Tray 1", "Tray 2"]
  expect tab.is_visible(css(".toast"))
  tab.set_printing(true)
  expect tab.texts(css(".slot")) == slots
  expect tab.texts(css("h2"))[..3] == ["Tray 1", "Tray 1", "Tray 2"]
  expect not tab.is_visible(css(".toast"))
}
