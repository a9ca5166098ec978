// A cable may have a ringed color however few strands or tubes it has.
import test_tabs { BrowserTab, css, open_tab }
import ./rules/color { Color }
import ./steps { fill, press_all }

with test_tabs

fn open_new_cable() -> BrowserTab {
  tab = open_tab("/")
  press_all(tab, ["Cables", "Add a cable"])
  fill(tab, [("Name", "Farm drop"), ("Strands", "12"), ("Strands per tube", "6")])
  tab
}

fn choices(tab: BrowserTab, order: Str) -> List<Text> {
  tab.texts(css("[aria-label='{order}'] .choice"))
}

// Moves a color this many places toward the front.
fn bring_forward(tab: BrowserTab, order: Str, color: Str, places: Int) {
  tab.press_in(css("[aria-label='{order}'] [aria-label='Move {color}']"), "space")
  for _ in 0..places { tab.press("left") }
  tab.press("space")
}

test "a tube of six can have a ringed strand, which Find names both ways and its form keeps" {
  set_time_limit(2m)
  tab = open_new_cable()
  expect choices(tab, "Strand order").size == 12
  tab.click("Show all 24 colors: Strand order")
  bring_forward(tab, "Strand order", "Ringed blue", 7)
  press_all(tab, ["Save", "Find"])
  tab.type("Strand number", "12")
  expect tab.value("Tube in Farm drop") == "orange"
  expect tab.value("Strand in Farm drop") == "ringed_blue"
  fill(tab, [
    ("Strand number", "1"),
    ("Tube in Farm drop", "orange"),
    ("Strand in Farm drop", "ringed_blue"),
  ])
  expect tab.value("Strand number") == "12"

  saved = tab.stored(:unsent, "job")
  press_all(tab, ["Cables", "Edit Farm drop"])
  expect choices(tab, "Strand order")[4..7] == ["5. Slate", "6. Ringed blue", "White"]
  tab.click("Save")
  expect tab.stored(:unsent, "job") == saved and tab.count(css(".form-dialog")) == 0
}

test "an order of any length offers every color, and can begin with the last of them" {
  set_time_limit(2m)
  length = each(1, 12, 13)
  (order, count, tube_size) = each(("Tube order", length, 1), ("Strand order", length, length))
  tab = open_new_cable()
  fill(tab, [("Strands", "{count}"), ("Strands per tube", "{tube_size}")])
  if length <= 12 { tab.click("Show all 24 colors: {order}") }
  offered = choices(tab, order)
  expect offered.size == 24
  expect Color.all.all(color => offered.any(choice => choice.ends_with(color.label)))

  bring_forward(tab, order, "Ringed aqua", 23)
  press_all(tab, ["Save", "Edit Farm drop"])
  expect choices(tab, order)[0] == "1. Ringed aqua"
}
