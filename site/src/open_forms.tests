// A form may stay open while another tab changes what it's about.
import test_tabs { BrowserTab, css, open_tab }
import ./steps { press_all, record, save_unheard }

with test_tabs

test "a form that's left open doesn't undo another tab's edit, and shows it" {
  first = open_tab("/")
  second = open_tab("/")
  for tab in [first, second] { press_all(tab, ["Plan", "Edit Egerton ring"]) }

  second.type("Allowance, in dB", "0.12")
  second.click("Save")
  first.type("Name", "Egerton west")
  first.click("Save")
  expect second.texts(css(".gauge p"))[1] == "Total in series: up to 0.12 dB"
  expect first.has_text(css(".problem"), "Another tab has changed this")
  expect first.value("Name") == "Egerton ring" and first.value("Allowance, in dB") == "0.12"

  first.type("Name", "Egerton west")
  first.click("Save")
  expect second.texts(css(".route strong"))[1] == "Egerton west"
  expect second.texts(css(".gauge p"))[1] == "Total in series: up to 0.12 dB"
}

table Form | presses: List<Text>           | entries: List<(Text, Text)> {
  cable    | ["Cables", "Edit Ngata spur"] | [("Name", "Spur"), ("Strands", "11"), ("Strands per tube", "4"), ("Slack, in cm", "99")]
  route    | ["Plan", "Edit Egerton ring"] | [("Name", "Loop"), ("Allowance, in dB", "0.125"), ("Its splices are", "parallel")]
  settings | ["Plan", "Joint settings"]    | [("Name", "Joint 15"), ("Splices per tray", "24"), ("Usual loss, in dB", "0.035"), ("Each try takes, in cm", "3"), ("Least length, in cm", "50")]
}

fn open_form(tab: BrowserTab, form: Form) { press_all(tab, form.presses) }

fn save_entry(tab: BrowserTab, form: Form, label: Str, text: Str) {
  open_form(tab, form)
  tab.type(label, text)
  tab.click("Save")
}

test "no form saves over a change to any of its fields, whether or not its tab has heard" {
  set_time_limit(2m)
  form = each(Form.all)
  (label, text) = each(form.entries)
  tab = open_tab("/")
  open_form(tab, form)
  if each(true, false) {
    save_entry(open_tab("/"), form, label, text)
  } else {
    save_unheard(tab, other => save_entry(other, form, label, text))
  }

  saved = tab.stored(:unsent, "job")
  tab.type("Name", "Mine")
  tab.click("Save")
  expect tab.stored(:unsent, "job") == saved
  expect tab.has_text(css(".problem"), "Another tab has changed this") and tab.value(label) == text

  // The form now holds just what the other tab saved.
  tab.click("Save")
  expect tab.stored(:unsent, "job") == saved and tab.count(css(".form-dialog")) == 0
}

test "a cable's form shows the color orders that another tab has given it" {
  tab = open_tab("/")
  other = open_tab("/")
  for it in [tab, other] { open_form(it, :cable) }
  press_all(other, ["ABNT", "Save"])
  for _ in 0..2 { tab.click("Save") }
  expect tab.is_visible("Ngata spur #8 (yellow tube, yellow strand)")
}

test "a change to anything else doesn't stop a form" {
  form = each(Form.all)
  tab = open_tab("/")
  open_form(tab, form)
  tab.type("Name", "Mine")
  other = open_tab("/")
  press_all(other, ["Tray 2 0/6", "It's live: Ngata spur #1", "Move to #3"])
  record(other, ["0.03"])
  press_all(other, ["Plan", "Edit Ngata cabinet"])
  other.type("Name", "Cabinet")
  other.click("Save")
  tab.click("Save")
  expect tab.count(css(".form-dialog")) == 0
    and tab.is_visible("Saved {if form == :settings { "the settings" } else { "Mine" }}.")
}

test "a form whose route has been removed says so, and doesn't bring it back" {
  tab = open_tab("/")
  press_all(tab, ["Plan", "Add a route"])
  tab.type("Name", "Clinic")
  press_all(tab, ["Save", "Edit Clinic"])
  other = open_tab("/")
  press_all(other, ["Plan", "Remove Clinic"])
  tab.click("Save")
  expect tab.texts(css(".problem")) == ["That has been removed."]
    and other.count(css(".route")) == 3
}
