import test_tabs { BrowserTab, css, open_tab }
import ./steps { fill }

with test_tabs

fn colors_in(tab: BrowserTab, cable: Str) -> Text {
  "{tab.value("Tube in {cable}")}/{tab.value("Strand in {cable}")}"
}

test "a number is shown in each cable's colors, with what the strand is used for" {
  tab = open_tab("/")
  tab.click("Find")
  tab.type("Strand number", "21")
  expect colors_in(tab, "Nakuru feeder") == "orange/yellow"
  expect colors_in(tab, "Njoro trunk") == "blue/white"
  expect colors_in(tab, "Ngata spur") == "/"
  expect tab.count(css(".found")) == 2
    and tab.count(css(".found .ink-yellow, .found .ink-white")) == 2
  expect tab.texts(css(".verdict"))[1..] == ["Live. Don't cut it.", "There's no Ngata spur #21."]
}

test "colors in one cable give the number, and the colors in the others" {
  tab = open_tab("/")
  tab.click("Find")
  fill(tab, [
    ("Strand number", ""),
    ("Tube in Ngata spur", "orange"),
    ("Strand in Ngata spur", "slate"),
  ])
  expect tab.value("Strand number") == "11"
  expect colors_in(tab, "Nakuru feeder") == "blue/rose"
  expect colors_in(tab, "Njoro trunk") == "green/blue"
  expect tab.texts(css(".verdict"))[1..] == ["Belongs to tray 1, slot 7.", "Spare."]
}
