// Existing splices in the trays, the diagram and the sheet.
import test_tabs { BrowserTab, css, open_tab }
import ./steps {
  choose, enter_existing, fill, in_hand, open_file, press_all, record, save_and_reopen, sheet,
}

with test_tabs

const third_tray = "[aria-label='The splices of tray 3']"

test "the diagram draws existing splices, and leaves them out of its totals" {
  tab = open_tab("/")
  enter_existing(tab, 1, 1, 3, 1, count: 4)
  enter_existing(tab, 40, 41, 3, 6)
  tab.click("Diagram")
  expect tab.texts(css("{third_tray} .sleeve.existing"))[3..] == ["In service", "Existing"]
  expect tab.texts(css("{third_tray} .slot"))[3..] == ["Slot 4", "Slot 6"]
  expect tab.texts(css("{third_tray} .color"))
    == ["Blue tube", "Brown tube", "Red tube", "Slate tube"]
  expect tab.texts(css("{third_tray} .left .strand"))[0] == "#1 Blue"
  expect tab.texts(css("{third_tray} .right .strand"))[0] == "#1 Red"
  expect tab.count(css(".sleeve.existing")) == 5
  expect tab.texts(css(".totals dd")) == ["4 of 18", "0.06 dB", "1", "1"]
}

test "the trays show existing splices, which count toward no progress and offer no cut" {
  tab = open_tab("/")
  enter_existing(tab, 22, 22, 2, 12, count: 2)
  press_all(tab, ["Splice", "Tray 2 0/6"])
  expect tab.texts(css("aside [role=tab]")) == ["Tray 1 4/12", "Tray 2 0/6", "Tray 3"]
  expect tab.is_visible("4 of 18 splices finished") and in_hand(tab) == "Tray 2, slot 1: To splice"
  expect tab.texts(css(".sleeve.existing")) == ["In service"]

  tab.click("Tray 3")
  tab.reload()
  expect in_hand(tab) == "Tray 3, slot 1: Existing"
  expect tab.texts(css("#splice button")) == ["It's live", "It's live", "Go on with the work"]
  tab.click("It's live: Njoro trunk #23")
  expect in_hand(tab) == "Tray 3, slot 1: In service"
  expect tab.texts(css("#splice button")) == ["Go on with the work"]
  tab.click("Go on with the work")
  expect in_hand(tab) == "Tray 1, slot 5: To splice"
}

test "a joint that has only existing splices needs no route, and is drawn" {
  tab = open_tab("/")
  tab.click("Start your own joint")
  for name in ["West", "East"] {
    tab.click("Add a cable")
    fill(tab, [("Name", name)])
    tab.click("Save")
  }

  enter_existing(tab, 1, 2, 1, 1)
  expect tab.texts(css(".badge.existing")) == ["Existing"]
  press_all(tab, ["Select Tray 1, slot 1", "Change route", "Save"])
  expect tab.has_text(css(".problem"), "is an existing one, so it has no route to change.")
  tab.click("Cancel")
  tab.click("Splice")
  expect tab.is_visible("No splices are planned yet.") and tab.is_visible("Slot 1: Existing")
  tab.click("Diagram")
  expect tab.texts(css(".sleeve")) == ["Existing"]
}

test "the sheet has a row for each existing splice, with no route or loss" {
  tab = open_tab("/")
  enter_existing(tab, 1, 1, 3, 1, count: 4)
  rows = sheet(tab)
  expect rows.size == 23
  expect rows[19] == "3,1,,Nakuru feeder,1,Blue,Blue,Njoro trunk,1,Red,Red,,In service,,"
  expect rows[22] == "3,4,,Nakuru feeder,4,Blue,Brown,Njoro trunk,4,Red,Yellow,,In service,,"
}

const opened_line = "In tray 3, slot 1, Nakuru feeder #17 (orange tube, slate strand) was joined to Njoro trunk #17 (blue tube, red strand)."

test "an opened splice is in the diagram, the print and the sheet, and its slot can be used again" {
  set_time_limit(2m)
  tab = open_tab("/")
  tab.resize(390, 800)
  enter_existing(tab, 17, 17, 3, 1)
  expect sheet(tab)[13].ends_with(",,Open first,No,") and tab.count(css(".openings")) == 0
  expect tab.texts(css(".tray-rows li"))[18]
    == "Slot 1 Existing splice Existing Nakuru feeder #17 Orange tube Slate strand Njoro trunk #17 Blue tube Red strand"
  press_all(tab, ["Splice", "Tray 2 0/6", "Both are dark", "Opened"])
  record(tab, ["0.03", "0.04"])
  tab.click("Diagram")
  expect tab.texts(css(".openings li")) == [opened_line] and tab.count(css(third_tray)) == 0
  expect not tab.overflows_horizontally(css("html"))

  enter_existing(tab, 40, 41, 3, 1)
  expect sheet(tab)[19..] == [
    "3,1,,Nakuru feeder,40,Brown,Brown,Njoro trunk,41,Slate,Red,,Existing,,",
    "3,1,,Nakuru feeder,17,Orange,Slate,Njoro trunk,17,Blue,Red,,Opened,,",
  ]
  tab.set_printing(true)
  expect tab.is_visible(opened_line) and tab.is_visible(css("{third_tray} .sleeve.existing"))
}

fn expect_trunk_keeps(tab: BrowserTab, problem: Str, verdict: Str) {
  press_all(tab, ["Cables", "Edit Njoro trunk"])
  tab.type("Strands", "39")
  tab.click("Save")
  expect tab.texts(css(".problem")) == [problem]
  press_all(tab, ["Cancel", "Find"])
  tab.type("Strand number", "40")
  expect tab.texts(css(".verdict"))[1] == verdict
}

test "the far strand is a spare only once it's opened, stays in its cable, and is kept in a file" {
  set_time_limit(2m)
  tab = open_tab("/")
  enter_existing(tab, 40, 40, 3, 1)
  tab.click("Add splices")
  fill(tab, [("From strand number", "40"), ("To cable", "3"), ("To strand number", "11")])
  tab.click("Add to the plan")
  expect_trunk_keeps(
    tab,
    "Njoro trunk #40 belongs to the existing splice in tray 3, slot 1.",
    "Belongs to the existing splice in tray 3, slot 1.",
  )
  press_all(tab, ["Splice", "Tray 2 0/7", "Slot 7: Open first", "Both are dark", "Opened"])
  expect_trunk_keeps(
    tab,
    "Njoro trunk #40 (white tube, violet strand) is live or has been cut, so it has to keep its colors.",
    "Spare.",
  )
  save_and_reopen(tab)
  tab.click("Diagram")
  expect tab.has_text(css(".openings li"), "In tray 3, slot 1, Nakuru feeder #40 ")
}

test "a joint that was saved before existing splices opens with the same statuses" {
  set_time_limit(2m)
  tab = open_tab("/")
  record(tab, ["0.02", "0.4"])
  choose(tab, "Save to a file")
  (file, rows) = (tab.downloads()[0].text(), sheet(tab))
  kept = tab.stored(:unsent, "job") else panic("a reading is saved")
  added = `,"existing":[],"opened":[]`
  expect file.contains(added) and kept.contains(added)

  other = open_tab("/", browser: "phone")
  if each(true, false) {
    open_file(other, file.replace(added, ""))
  } else {
    other.store(:unsent, "job", kept.replace(added, ""))
    other.reload()
  }

  expect sheet(other) == rows
}

test "the plan, the tray, the diagram and the sheet each have their own words for a slot" {
  set_time_limit(2m)
  tab = open_tab("/")
  record(tab, ["0.3"])
  tab.click("Keep it anyway")
  enter_existing(tab, 10, 40, 3, 1)
  enter_existing(tab, 21, 41, 3, 2)
  expect tab.texts(css("tbody .badge"))[4..6] == ["Kept anyway", "Open first"]
  expect tab.texts(css("tbody .badge"))[18..] == ["Existing", "In service"]

  tab.click("Splice")
  expect tab.texts(css(".slot .sleeve"))[4..6] == ["0.30", "Open first"]
  tab.click("Tray 3")
  expect tab.texts(css(".slot .sleeve")) == ["Existing", "In service"]

  tab.click("Diagram")
  expect tab.texts(css(".sleeve"))[4..6] == ["0.30 dB, over", "Not spliced"]
  expect tab.texts(css("{third_tray} .sleeve")) == ["Existing", "In service"]

  rows = sheet(tab)
  expect [0, 5, 6, 19, 20].map(at => rows[at].split(',').list()[12..14].join("|"))
    == ["Status|Over allowance", "Kept anyway|Yes", "Open first|No", "Existing|", "In service|"]
}
