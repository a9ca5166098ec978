import test_tabs { css, open_blank_tab, open_tab }
import ./steps { in_hand, press_all, record }

with test_tabs

test "a good reading leads to the next splice, and a second Enter records nothing" {
  tab = open_tab("/")
  expect tab.is_visible("Up to 0.15 dB passes")
  tab.type("Measured loss", "0.15")
  tab.press("enter")
  expect tab.is_focused("Measured loss")
  tab.press("enter")
  expect in_hand(tab) == "Tray 1, slot 6: To splice"
  tab.reload()
  expect in_hand(tab) == "Tray 1, slot 6: To splice"
}

test "what isn't a loss isn't recorded" {
  tab = open_tab("/")
  record(tab, ["-0.02", "low", "100"])
  expect in_hand(tab) == "Tray 1, slot 5: To splice"
  expect tab.texts(css(".length")) == ["72 cm left", "96 cm left"]
}

test "a bad reading calls for a redo, and costs both strands some length" {
  tab = open_tab("/")
  record(tab, [".2"])
  expect in_hand(tab) == "Tray 1, slot 5: Redo"
  expect tab.has_text(css("#splice .call"), "Its route loses 0.20 dB, and is allowed 0.15 dB.")
  expect tab.texts(css(".length")) == ["68 cm left", "92 cm left"]
  expect tab.attribute(css(".meter .limit"), "style")?.contains("75%") == true
  record(tab, ["0.01"])
  expect in_hand(tab) == "Tray 1, slot 6: To splice"
}

test "a ring's splices share one allowance, and the redo goes back to the worse" {
  tab = open_tab("/")
  record(tab, ["0.02"; 8])
  expect in_hand(tab) == "Tray 2, slot 1: To splice"
  record(tab, ["0.17"])
  expect tab.has_text(css("#splice .call"), "is heading for 0.22 dB, and is allowed 0.20 dB.")

  record(tab, ["0.13"])
  expect tab.is_visible("0.13 of 0.20 dB used by 2 splices in series, 1 still to make")
  expect tab.is_visible("Up to 0.07 dB passes")
  expect tab.attribute(css(".meter .measured"), "style")?.contains("65%") == true

  record(tab, ["0.08"])
  expect in_hand(tab) == "Tray 2, slot 1: Redo" and tab.is_visible("Up to 0.12 dB passes")
  tab.click("Keep it anyway")
  expect in_hand(tab) == "Tray 2, slot 2: Redo"
}

test "a decimal comma is taken as a point, but two aren't" {
  tab = open_tab("/")
  tab.click("Tray 2 0/6")
  record(tab, ["0,03"])
  expect tab.texts(css(".slot .sleeve"))[0] == "0.03"
  press_all(tab, ["It's live: Ngata spur #2", "Slot 3: To splice"])
  record(tab, ["0,0,3"])
  expect in_hand(tab) == "Tray 2, slot 3: To splice"
}

table LossField | presses: List<Text>                 | label: Str                            | verb: Str {
  reading       | []                                  | "Measured loss"                       | "Record"
  redo          | ["Slot 2: Done", "Splice it again"] | "Loss after the redo"                 | "Record"
  correction    | ["Slot 2: Done", "Correct the reading, without cutting"] | "Corrected loss" | "Correct"
  allowance     | ["Plan", "Edit Egerton ring"]       | "Allowance, in dB"                    | "Save"
  usual_loss    | ["Plan", "Joint settings"]          | "Usual loss, in dB"                   | "Save"
}

test "every field for decibels takes either mark, in any language, and never as thousands" {
  set_time_limit(2m)
  field = each(LossField.all)
  (language, typed) = each(("en-KE", "1,275"), ("de", "1.275"), ("ar-EG", "١٫٢٧٥"))
  tab = open_blank_tab()
  tab.set_language(language)
  tab.visit("/")
  press_all(tab, field.presses)
  tab.type(field.label, typed)
  tab.click(field.verb)
  expect tab.stored(:unsent, "job")?.contains(":1.275") == true
}

test "every field for decibels says what it accepts when it refuses a loss" {
  set_time_limit(2m)
  field = each(LossField.all)
  tab = open_tab("/")
  press_all(tab, field.presses)
  tab.type(field.label, each("0,0,3", "0.0301", "100"))
  expect tab.count(css(".problem")) == 0
  tab.click(field.verb)
  expect tab.texts(css(".problem")) == ["Enter a loss from 0 to 99 dB, with up to three decimals."]
  expect tab.is_disabled("Undo")
  tab.type(field.label, "0,9")
  tab.click(field.verb)
  expect tab.count(css(".problem")) == 0 and tab.is_enabled("Undo")
}
