import test_tabs { BrowserTab, css, open_tab }
import ./rules/color { Standard }
import ./steps { fill, press_all }

with test_tabs

fn open_cables() -> BrowserTab {
  tab = open_tab("/")
  tab.click("Cables")
  tab
}

test "a new cable takes a standard's colors, and keeps to them when it grows" {
  tab = open_cables()
  tab.click("Add a cable")
  fill(tab, [("Name", "Farm drop"), ("Strands", "10"), ("Strands per tube", "4")])
  tab.click("S12")
  tab.click("Save")
  expect tab.is_visible("10 strands in 3 tubes of 4, with 120 cm of slack")
  expect tab.is_visible("Farm drop #10 (white tube, blue strand)")

  tab.click("Edit Farm drop")
  tab.type("Strands", "16")
  tab.click("Save")
  expect tab.is_visible("Farm drop #13 (green tube, red strand)")
}

test "colors can be put in any order, which the dialog shows again" {
  tab = open_cables()
  tab.click("Edit Ngata spur")
  tab.focus(css("[aria-label='Tube order'] li:first-child button"))
  for key in ["space", "right", "right", "space"] { tab.press(key) }
  tab.click("Save")
  expect tab.is_visible("Ngata spur #7 (green tube, blue strand)")
  tab.click("Edit Ngata spur")
  expect tab.texts(css("[aria-label='Tube order'] .choice"))[..3]
    == ["1. Orange", "2. Green", "Blue"]
}

test "a cable that can't be saved says why, and changes nothing" {
  (label, text, problem) = each(
    ("Name", " ", "Give the cable a name."),
    ("Name", "njoro TRUNK", "Another cable has that name."),
    ("Strands per tube", "1", "That makes 48 tubes, and colors can tell only 24 apart."),
    ("Strands", "26", "Nakuru feeder #27 already belongs to tray 2, slot 5."),
    (
      "Strands per tube",
      "8",
      "Nakuru feeder #21 (orange tube, yellow strand) is live or has been cut, so it has to keep its colors.",
    ),
  )

  tab = open_cables()
  tab.click("Edit Nakuru feeder")
  tab.type(label, text)
  tab.click("Save")
  expect tab.texts(css(".problem")) == [problem]
  tab.click("Cancel")
  expect tab.is_disabled("Undo")
}

test "a cable that has splices isn't removed" {
  tab = open_cables()
  tab.click("Remove Ngata spur")
  expect tab.is_visible("That can't be removed while it has splices or live strands.")
  expect tab.count(css(".cable")) == 3
}

test "a cable can't lose a strand that a move was logged from, even one that was never cut" {
  tab = open_tab("/")
  tab.click("Tray 2 0/6")
  tab.click("Slot 6: To splice")
  tab.click("It's live: Ngata spur #10")
  tab.type("Spare for Ngata spur #10", "3")
  tab.click("Move to #3")
  tab.click("Cables")
  tab.click("Ngata spur #10 (orange tube, brown strand)")
  tab.click("Yes, mark dark")
  tab.click("Edit Ngata spur")
  tab.type("Strands", "9")
  tab.click("Save")
  expect tab.texts(css(".problem"))
    == ["Ngata spur #10 is in the history of tray 2, slot 6, so it has to stay in its cable."]
}

test "an S12 cable of one tube gets S12's second tube when its size is corrected" {
  tab = open_cables()
  tab.click("Add a cable")
  fill(tab, [("Name", "Farm drop"), ("Strands", "12")])
  press_all(tab, ["S12", "Save", "Edit Farm drop"])
  tab.type("Strands", "24")
  tab.click("Save")
  expect tab.texts(css("[aria-label='Farm drop'] .tube-name")) == ["Red tube", "Blue tube"]
}

test "a cable of any standard and shape keeps that standard when it grows" {
  set_time_limit(2m)
  standard = each(Standard.all)
  (count, tube_size) = each(("2", "2"), ("2", "1"), ("13", "13"))
  tab = open_cables()
  tab.click("Add a cable")
  fill(tab, [("Name", "Farm drop"), ("Strands", count), ("Strands per tube", tube_size)])
  press_all(tab, [standard.label, "Save", "Edit Farm drop"])
  fill(tab, [("Strands", "576"), ("Strands per tube", "24")])
  order = List.filled_by(24, at => "{at + 1}. {standard.colors()[at].label}")
  expect tab.texts(css(".choice")) == order + order
}

test "a cable's name has to differ from the other cables', but not from its own or a route's" {
  tab = open_cables()
  tab.click("Add a cable")
  tab.type("Name", " NJORO TRUNK ")
  tab.click("Save")
  expect tab.texts(css(".problem")) == ["Another cable has that name."]
  tab.type("Name", "Egerton ring")
  press_all(tab, ["Save", "Edit Njoro trunk"])
  tab.type("Name", "NJORO TRUNK")
  tab.click("Save")
  expect tab.texts(css(".cable h2"))
    == ["Nakuru feeder", "NJORO TRUNK", "Ngata spur", "Egerton ring"]

  press_all(tab, ["Plan", "Add a route"])
  tab.type("Name", "Ngata spur")
  tab.click("Save")
  expect tab.texts(css(".route strong")).last() == "Ngata spur"
}
