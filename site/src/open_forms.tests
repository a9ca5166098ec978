// A form may stay open while another tab changes what it's about.
import test_tabs { BrowserTab, css, open_tab }
import ./steps { record, save_unheard }

with test_tabs

test "a form that's left open doesn't undo another tab's edit, and shows it" {
  first = open_tab("/")
  second = open_tab("/")
  for tab in [first, second] {
    for press in ["Plan", "Edit Egerton ring"] { tab.click(press) }
  }

  second.type("Allowance, in dB", "0.12")
  second.click("Save")
  first.type("Name", "Egerton west")
  first.click("Save")
  expect second.texts(css(".gauge p"))[1] == "Total in series: up to 0.12 dB"
  expect first.has_text(css(".problem"), "Another tab has changed this")
  expect first.value("Name") == "Egerton ring" and first.value("Allowance, in dB") == "0.12"

  first.type("Name", "Egerton west")
  first.click("Save")
  expect second.texts(css(".route strong"))[1] == "Egerton west"
  expect second.texts(css(".gauge p"))[1] == "Total in series: up to 0.12 dB"
}

table Form | presses: List<Text>           | entries: List<(Text, Text)> {
  cable    | ["Cables", "Edit Ngata spur"] | [("Name", "Spur"), ("Strands", "11"), ("Strands per tube", "4"), ("Slack, in cm", "99")]
  route    | ["Plan", "Edit Egerton ring"] | [("Name", "Loop"), ("Allowance, in dB", "0.125"), ("Its splices are", "parallel")]
  settings | ["Plan", "Joint settings"]    | [("Name", "Joint 15"), ("Splices per tray", "24"), ("Usual loss, in dB", "0.035"), ("Each try takes, in cm", "3"), ("Least length, in cm", "50")]
}

fn open_form(tab: BrowserTab, form: Form) {
  for press in form.presses { tab.click(press) }
}

fn save_entry(tab: BrowserTab, form: Form, label: Str, text: Str) {
  open_form(tab, form)
  tab.type(label, text)
  tab.click("Save")
}

test "no form saves over a change to any of its fields, whether or not its tab has heard" {
  set_time_limit(2m)
  form = each(Form.all)
  (label, text) = each(form.entries)
  tab = open_tab("/")
  open_form(tab, form)
  if each(true, false) {
    save_entry(open_tab("/"), form, label, text)
  } else {
    save_unheard(tab, other => save_entry(other, form, label, text))
  }

  saved = tab.stored(:unsent, "job")
  tab.type("Name", "Mine")
  tab.click("Save")
  expect tab.stored(:unsent, "job") == saved
  expect tab.has_text(css(".problem"), "Another tab has changed this") and tab.value(label) == text

  // The form now holds just what the other tab saved.
  tab.click("Save")
  expect tab.stored(:unsent, "job") == saved and tab.count(css(".form-dialog")) == 0
}

test "a cable's form shows the color orders that another tab has given it" {
  tab = open_tab("/")
  other = open_tab("/")
  for it in [tab, other] { open_form(it, :cable) }
  for press in ["ABNT", "Save"] { other.click(press) }
  for _ in 0..2 { tab.click("Save") }
  expect tab.is_visible("Ngata spur #8 (yellow tube, yellow strand)")
}

test "a change to anything else doesn't stop a form" {
  form = each(Form.all)
  tab = open_tab("/")
  open_form(tab, form)
  tab.type("Name", "Mine")
  other = open_tab("/")
  for press in ["Tray 2 0/6", "It's live: Ngata spur #1", "Move to #3"] { other.click(press) }
  record(other, ["0.03"])
  for press in ["Plan", "Edit Ngata cabinet"] { other.click(press) }
  other.type("Name", "Cabinet")
  other.click("Save")
  tab.click("Save")
  expect tab.count(css(".form-dialog")) == 0
    and tab.is_visible("Saved {if form == :settings { "the settings" } else { "Mine" }}.")
}

test "a form whose route has been removed says so, and doesn't bring it back" {
  tab = open_tab("/")
  for press in ["Plan", "Add a route"] { tab.click(press) }
  tab.type("Name", "Clinic")
  for press in ["Save", "Edit Clinic"] { tab.click(press) }
  other = open_tab("/")
  for press in ["Plan", "Remove Clinic"] { other.click(press) }
  tab.click("Save")
  expect tab.texts(css(".problem")) == ["That has been removed."]
    and other.count(css(".route")) == 3
}
