// An It broke form may stay open while another tab works.
import test_tabs { BrowserTab, css, open_tab }
import ./steps { in_hand, mark_live, record, report_break }

with test_tabs

fn open_form() -> BrowserTab {
  tab = open_tab("/")
  tab.click("It broke: Nakuru feeder #9")
  tab.type("Length left, in cm", "20")
  tab
}

fn breaks(tab: BrowserTab) -> List<Text> {
  tab.texts(css(".history li")).filter(line => line.contains("broke"))
}

test "a break isn't recorded on the spare that another tab has moved to" {
  tab = open_form()
  other = open_tab("/")
  report_break(other, "Nakuru feeder #9", 20)
  other.click("Move to #19")
  record(other, ["0.3"])
  tab.click("Record the break")
  expect breaks(other) == ["Nakuru feeder #9 broke, with 20 cm left"]
  expect tab.has_text(css(".problem"), "Another tab has changed the splice")
  tab.click("Cancel")
  expect in_hand(tab) == "Tray 1, slot 5: Redo" and tab.texts(css(".bench text")) == ["0.30 dB"]
  expect tab.texts(css(".end-panel h3, .length"))[..2] == ["Nakuru feeder #19", "68 cm left"]
}

test "a live mark elsewhere doesn't stop a break" {
  tab = open_form()
  mark_live(open_tab("/"), "Ngata spur", "12")
  tab.click("Record the break")
  expect breaks(tab) == ["Nakuru feeder #9 broke, with 20 cm left"]
  expect in_hand(tab) == "Tray 1, slot 5: Needs a spare"
}
