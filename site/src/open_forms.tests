// A form may stay open while another tab changes what it's about.
import test_tabs { css, open_tab }

with test_tabs

test "a form that's left open doesn't undo another tab's edit, and shows it" {
  first = open_tab("/")
  second = open_tab("/")
  for tab in [first, second] {
    for press in ["Plan", "Edit Egerton ring"] { tab.click(press) }
  }

  second.type("Allowance, in dB", "0.12")
  second.click("Save")
  first.type("Name", "Egerton west")
  first.click("Save")
  expect second.texts(css(".gauge p"))[1] == "Total in series: up to 0.12 dB"
  expect first.has_text(css(".problem"), "Another tab has changed this")
  expect first.value("Name") == "Egerton ring"
    and first.value("Allowance, in dB").starts_with("0.12")

  first.type("Name", "Egerton west")
  first.click("Save")
  expect second.texts(css(".route strong"))[1] == "Egerton west"
  expect second.texts(css(".gauge p"))[1] == "Total in series: up to 0.12 dB"
}
