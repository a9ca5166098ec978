import test_tabs { css, open_tab }
import ./steps { choose, fill, in_hand, open_file, record, sheet }

with test_tabs

test "a joint is entered from nothing, spliced and drawn" {
  tab = open_tab("/")
  tab.click("Start your own joint")
  for screen in ["Splice", "Diagram", "Find"] {
    tab.click(screen)
    tab.click("Enter the cables")
  }

  for (name, tube_size) in [("West", "12"), ("East", "6")] {
    tab.click("Add a cable")
    fill(tab, [("Name", name), ("Strands per tube", tube_size)])
    tab.click("Save")
  }

  tab.click("Splice")
  tab.click("Plan the splices")
  expect tab.is_disabled("Add splices")
  tab.click("Add a route")
  fill(tab, [("Name", "Clinic"), ("Its splices are", "series")])
  tab.click("Save")
  tab.click("Add splices")
  fill(tab, [
    ("From strand number", "12"),
    ("To strand number", "12"),
    ("How many, counting up", "2"),
  ])
  tab.click("Add to the plan")

  tab.click("Splice")
  expect tab.texts(css(".tile")) == ["Blue tube", "Aqua strand", "Orange tube", "White strand"]
  record(tab, ["0.02", "0.035"])
  tab.click("See the diagram")
  expect tab.is_visible("Total in series: 0.055 of 0.10 dB")

  choose(tab, "Open the example")
  tab.click("Cancel")
  tab.reload()
  expect tab.texts(css(".sleeve")) == ["0.02 dB", "0.035 dB"]
}

test "a saved file opens on another device" {
  tab = open_tab("/")
  record(tab, ["0.02", "0.4"])
  choose(tab, "Save to a file")
  expect not tab.has_text(css("body"), "won't open again")
  other = open_tab("/", browser: "phone")
  open_file(other, tab.downloads()[0].body)
  expect in_hand(other) == "Tray 1, slot 6: Redo" and other.count(css(".example")) == 0
}

test "a file that isn't a joint changes nothing" {
  tab = open_tab("/")
  open_file(tab, each("", "Tray,Slot", `{"name":"something else"}`))
  expect tab.is_visible("That file isn't a saved joint, or it's been damaged.")
  expect tab.is_disabled("Undo")
}

test "a file that's been spoiled isn't opened, and the page says why" {
  set_time_limit(2m)
  (from, to, problem) = each(
    ("live_ends", "live_end", "That file isn't a saved joint, or it's been damaged."),
    (
      "Ngata spur",
      "Njoro trunk",
      "That file wasn't opened, since the name Njoro trunk is used twice.",
    ),
    (
      `"position":12`,
      `"position":13`,
      "That file wasn't opened, since tray 1, slot 13 is past the end of its tray.",
    ),
    (
      `"from":{"cable":1,"number":7}`,
      `"from":{"cable":1,"number":49}`,
      "That file wasn't opened, since the history of tray 1, slot 3 doesn't fit its strands or its reading.",
    ),
  )

  tab = open_tab("/")
  choose(tab, "Save to a file")
  open_file(tab, tab.downloads()[0].text().replace(from, to))
  expect tab.is_visible(problem) and tab.count(css(".example")) == 1
}

test "the page says so when what it saved can't be read" {
  tab = open_tab("/")
  tab.store(:unsent, "job", "damaged")
  tab.reload()
  expect tab.has_text(css(".unread"), "can't be read")
}

test "the sheet has a row for each splice, with its colors and history" {
  tab = open_tab("/")
  record(tab, ["0.4"])
  rows = sheet(tab)
  expect rows.size == 19
  expect rows[3].starts_with(
    "1,3,Njoro exchange,Nakuru feeder,18,Orange,White,Njoro trunk,7,Red,Brown,0.04,Done,No,"
  )
  expect rows[3].contains("Moved to Nakuru feeder #18, as #7 was too short")
  expect rows[5].ends_with("Green,Red,0.40,Redo,Yes,Spliced at 0.40 dB")
}

test "no screen panics under random use" {
  set_time_limit(5m)
  tab = open_tab("/")
  tab.click(each("Cables", "Plan", "Splice", "Find"))
  tab.run_random_steps(60)
}

test "an example that's been worked on isn't closed without asking" {
  tab = open_tab("/")
  record(tab, ["0.02"])
  tab.click("Start your own joint")
  expect tab.is_visible("Close Nakuru–Njoro road, joint 14?")
  tab.click("Close it")
  expect tab.texts(css("h1")) == ["New joint"] and tab.is_disabled("Undo")
}

test "saving a joint that an earlier version left with a lost strand warns that it won't open" {
  tab = open_tab("/")
  record(tab, ["0.02"])
  kept = tab.stored(:unsent, "job") else panic("a reading is saved")
  tab.store(
    :unsent,
    "job",
    kept.replace(`"from":{"cable":1,"number":7}`, `"from":{"cable":1,"number":49}`),
  )
  choose(tab, "Save to a file")
  expect tab.has_text(css("body"), "won't open again") and tab.downloads().size == 1
}

test "the example in README.md runs as it's shown" {
  tab = open_tab("/")
  expect in_hand(tab) == "Tray 1, slot 5: To splice" and tab.is_visible("Up to 0.15 dB passes")
  for (label, loss, then, length) in [
    ("Measured loss", "0.03", "To splice", 72),
    ("Measured loss", "0.3", "Redo", 68),
    ("Loss after the redo", "0.3", "Redo", 64),
    ("Loss after the redo", "0.3", "Needs a spare", 60),
  ] {
    tab.type(label, loss)
    tab.click("Record")
    expect in_hand(tab) == "Tray 1, slot 6: {then}"
    expect tab.texts(css(".end-panel h3, .length"))[..2]
      == ["Nakuru feeder #10", "{length} cm left"]
    expect tab.has_text(css("#splice"), "This splice needs a redo.") == (loss == "0.3")
  }

  expect tab.is_visible("Nakuru feeder #10 is too short. Another try needs 64 cm.")
  tab.click("Move to #19")
  expect tab.texts(css(".end-panel h3, .tile"))[..3]
    == ["Nakuru feeder #19", "Orange tube", "Red strand"]
  record(tab, ["0.04"])
  expect in_hand(tab) == "Tray 1, slot 7: To splice" and tab.is_visible("6 of 18 splices finished")
  tab.click("Diagram")
  expect tab.has_text(
    css(".moves"),
    "In tray 1, slot 6, Nakuru feeder #10 (blue tube, violet strand) was too short, and was replaced by Nakuru feeder #19 (orange tube, red strand).",
  )
}
