import test_tabs { css, open_tab }
import ./steps { in_hand, record }

with test_tabs

test "the tray shows each slot's colors and reading, and counts only finished splices" {
  tab = open_tab("/")
  record(tab, ["0.5"])
  expect tab.texts(css(".slot .sleeve"))[..6]
    == ["0.02", "0.06", "0.04", "0.03", "Redo", "To splice"]
  expect tab.texts(css("aside [role=tab]")) == ["Tray 1 4/12", "Tray 2 0/6"]
  expect tab.is_visible("4 of 18 splices finished")
  expect tab.count(css("[aria-current] .position + .lead .ink-blue + .ink-yellow")) == 1
  expect tab.count(css("[aria-current] .right .stub.ink-green + .glass.ink-red")) == 1
}

test "the work goes on from a tray that's been skipped to, even after a reload" {
  tab = open_tab("/")
  tab.type("Measured loss", "0.07")
  tab.click("Tray 2 0/6")
  expect tab.value("Measured loss") == ""
  record(tab, ["0.02"])
  tab.reload()
  expect in_hand(tab) == "Tray 2, slot 2: To splice"
}

test "a finished splice shows its history, and its reading can be corrected without a cut" {
  tab = open_tab("/")
  tab.click("Slot 3: Done")
  tab.click("Correct the reading, without cutting")
  tab.type("Corrected loss", "0.4")
  tab.click("Correct")
  expect in_hand(tab) == "Tray 1, slot 3: Redo"
  expect tab.texts(css(".length")) == ["68 cm left", "88 cm left"]
  expect tab.texts(css(".history li")) == [
    "Spliced at 0.31 dB",
    "Nakuru feeder #7 broke, with 41 cm left",
    "Moved to Nakuru feeder #18, as #7 was too short",
    "Spliced at 0.04 dB",
    "Reading corrected to 0.40 dB",
  ]
}

test "a finished splice can be made again, or left alone" {
  tab = open_tab("/")
  tab.click("Slot 2: Done")
  tab.click("Splice it again")
  record(tab, ["0.01"])
  tab.click("Slot 2: Done")
  expect tab.texts(css(".length")) == ["64 cm left", "88 cm left"]
  tab.click("Go on with the work")
  expect in_hand(tab) == "Tray 1, slot 5: To splice"
}

test "the end says that all is well only if no route is over its allowance" {
  is_one_kept = each(false, true)
  tab = open_tab("/")
  record(tab, [if is_one_kept { "0.16" } else { "0.15" }])
  if is_one_kept { tab.click("Keep it anyway") }
  record(tab, ["0.03"; 13])
  expect tab.is_visible("Every splice is made")
  expect tab.is_visible("1 splice is over a route's allowance.") == is_one_kept
  expect tab.has_text(css("#splice"), "seal the joint") == not is_one_kept
}
