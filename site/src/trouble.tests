import test_tabs { css, open_tab }
import ./steps { in_hand, record, report_break }

with test_tabs

test "three bad tries use up a strand, and only dark, unused strands are offered in its place" {
  tab = open_tab("/")
  record(tab, ["0.3"; 3])
  expect in_hand(tab) == "Tray 1, slot 5: Needs a spare" and tab.count(css("#loss")) == 0
  expect tab.texts(css(".spare-call p"))
    == ["Nakuru feeder #9 is too short. Another try needs 64 cm."]

  spares = tab.texts(css(".spare-call option"))
  expect spares.size == 24
  expect spares[..5] == [
    "#19: orange tube, red strand",
    "#20: orange tube, black strand",
    "#23: orange tube, rose strand",
    "#24: orange tube, aqua strand",
    "#29: green tube, slate strand",
  ]

  tab.type("Spare for Nakuru feeder #9", "23")
  tab.click("Move to #23")
  expect in_hand(tab) == "Tray 1, slot 5: To splice"
  expect tab.texts(css(".tile")) == ["Orange tube", "Rose strand", "Green tube", "Red strand"]
  expect tab.texts(css(".length")) == ["72 cm left", "84 cm left"]
  expect tab.is_visible("Live in this tube: yellow and violet")
}

test "a break needs a spare only if it leaves too little, and can't lengthen a strand" {
  tab = open_tab("/")
  report_break(tab, "Njoro trunk #9", 64)
  expect in_hand(tab) == "Tray 1, slot 5: To splice"
  report_break(tab, "Njoro trunk #9", 65)
  tab.click("Cancel")
  expect tab.texts(css(".length")) == ["72 cm left", "64 cm left"]
  report_break(tab, "Njoro trunk #9", 63)
  tab.click("Move to #18")
  expect tab.texts(css(".end-panel h3")) == ["Nakuru feeder #9", "Njoro trunk #18"]
}

test "a strand that's found live is no longer led to the splicer" {
  tab = open_tab("/")
  expect tab.count(css("#loss, .electrodes")) == 2
  tab.click("It's live: Nakuru feeder #9")
  expect tab.count(css("#loss, .electrodes")) == 0
  expect tab.is_visible("Nakuru feeder #9 is live. Don't cut it.")
  tab.click("Move to #19")
  expect tab.count(css("#loss, .electrodes")) == 2
}

test "a splice that's gone live can't be redone, however bad it is" {
  tab = open_tab("/")
  record(tab, ["0.9"])
  tab.click("It's live: Nakuru feeder #9")
  tab.click("Slot 5: In service")
  expect tab.count(css("#loss, .reports button")) == 0
  expect tab.texts(css(".right .live-warning")) == ["Live in this tube: red"]
}

test "two tabs work on the same joint, and a live mark in one stops the other" {
  first = open_tab("/")
  second = open_tab("/")
  record(first, ["0.01"])
  record(second, ["0.02"])
  first.type("Measured loss", "0.03")
  second.click("It's live: Njoro trunk #11")
  expect in_hand(first) == "Tray 1, slot 7: Needs a spare" and first.count(css("#loss")) == 0
  expect first.texts(css(".slot .sleeve"))[4..6] == ["0.01", "0.02"]
}
