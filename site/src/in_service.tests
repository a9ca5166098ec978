// The ways in which the page could come to offer a cut of a splice that's in service.
import test_tabs { BrowserTab, css, open_tab }
import ./steps { in_hand, mark_live, record }

with test_tabs

fn lay_ring(tab: BrowserTab, layout: Str) {
  tab.click("Plan")
  tab.click("Edit Egerton ring")
  tab.type("Its splices are", layout)
  tab.click("Save")
}

// The example, with the first of the ring's two splices made, and the second in hand.
fn open_half_ring() -> BrowserTab {
  tab = open_tab("/")
  tab.click("Tray 2 0/6")
  record(tab, ["0.03"])
  tab
}

test "a ring can't be made parallel while that would take a splice out of service" {
  tab = open_half_ring()
  mark_live(tab, "Nakuru feeder", "17")
  tab.click("Both are dark")
  record(tab, ["0.9"])
  tab.click("Keep it anyway")
  lay_ring(tab, "parallel")
  expect tab.texts(css(".problem")) == [
    "That would take tray 2, slot 2 out of service. If its route has no light, mark the route's strands dark first.",
  ]

  tab.click("Cancel")
  tab.click("Splice")
  tab.click("Slot 2: In service")
  expect in_hand(tab) == "Tray 2, slot 2: In service" and tab.count(css("#loss")) == 0
}

test "moving a ring off its one live strand leaves its joined splice in service" {
  tab = open_half_ring()
  tab.click("It's live: Ngata spur #2")
  expect tab.is_visible(
    "Its light may have come through Nakuru feeder #17 and Ngata spur #1, which a move will mark live."
  )

  tab.click("Move to #3")
  tab.click("Slot 1: In service")
  expect tab.count(css("#loss")) == 0
  tab.click("Cables")
  expect tab.texts(css("p.marked")) == ["Live: 1–4, 17, 21–22", "Live: 1–4, 21–22", "Live: 1–2"]
}

test "Undo asks before it takes a splice out of service, by its reading or by its route" {
  is_route_last = each(false, true)
  tab = open_half_ring()
  mark_live(tab, "Nakuru feeder", "17")
  if is_route_last { lay_ring(tab, "parallel") }
  tab.click("Splice")
  if not is_route_last { tab.click("Both are dark") }
  record(tab, [if is_route_last { "0.9" } else { "0.04" }])
  if is_route_last { lay_ring(tab, "series") }
  tab.click("Splice")

  tab.click("Undo")
  expect tab.is_visible("Take tray 2, slot 2 out of service?")
  tab.click("Cancel")
  expect tab.is_visible("Slot 2: In service")
  tab.click("Undo")
  tab.click("Yes, take out of service")
  expect tab.is_visible(if is_route_last { "Slot 2: Redo" } else { "Slot 2: To splice" })
}

test "a strand that's only in service isn't shown as marked, but Find and the diagram call it live" {
  tab = open_half_ring()
  mark_live(tab, "Njoro trunk", "17")
  tab.click("Cables")
  expect tab.has_text(css("[aria-label='Ngata spur']"), "None marked live")
  expect tab.attribute("Ngata spur #1 (blue tube, blue strand)", "data-tip")
    == "Blue strand, in a splice"
  tab.click("Find")
  tab.type("Strand number", "1")
  expect tab.texts(css(".verdict"))[2] == "Live. Don't cut it."
  tab.click("Diagram")
  expect tab.is_visible("Ngata spur: 1") and tab.is_visible("Nakuru feeder: 1–4, 17, 21–22")
}
