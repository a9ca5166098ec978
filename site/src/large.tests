import json
import test_tabs { BrowserTab, css, open_tab }
import ./rules/cable { Cable }
import ./rules/fixtures { cable_of, east, run_of, slot_at, west }
import ./rules/guide { next_slot, status_of }
import ./rules/joint { Joint, Run, Settings }
import ./rules/joint_file { read_joint }
import ./rules/route { Layout, Route }
import ./steps { enter_existing, press_all, record }

with test_tabs

// Two of the largest cables, joined strand for strand in 48 trays.
fn largest_joint(layout: Layout) -> Joint {
  var joint = Joint()
  for name in ["West", "East"] { joint.add_cable(Cable { ..cable_of(576, 24), name }) }
  route = joint.add_route(Route { name: "Backbone", allowance: 30, layout })
  joint.plan_run(Run { route, left: west(1), right: east(1), count: 576 })
  joint
}

fn open_with(joint: Joint) -> BrowserTab {
  tab = open_tab("/")
  tab.store(:unsent, "job", "\{\"joint\":{json.encode(joint)}}")
  tab
}

test "the largest joint can be finished and drawn" {
  set_time_limit(2m)
  var joint = largest_joint(each(Layout.parallel, Layout.series))
  for slot in joint.slots()[..570] { joint.fuse(slot, 0.02) }
  tab = open_with(joint)
  expect tab.texts(css(".tile"))[..2] == ["Ringed aqua tube", "Ringed red strand"]
  record(tab, ["0.03"; 6])
  tab.click("See the diagram")
  expect tab.texts(css(".totals dd"))[0] == "576 of 576" and tab.count(css(".tray-diagram")) == 48
}

test "a mistyped setting that makes every strand too short doesn't hang the page" {
  set_time_limit(2m)
  var joint = largest_joint(:parallel)
  joint.change_settings(Settings { least_length: 600 })
  tab = open_with(joint)
  expect tab.is_visible("576 splices have no spare to move to.")
}

test "the largest joint is read back from its file" {
  set_time_limit(2m)
  var joint = largest_joint(:series)
  for slot in joint.slots() { joint.fuse(slot, 0.02) }
  expect read_joint(json.encode(joint)) == joint
}

test "a long route that's put in series by mistake doesn't hang the page" {
  set_time_limit(30s)
  var joint = largest_joint(:parallel)
  for slot in joint.slots() { joint.fuse(slot, 0.06) }
  tab = open_with(joint)
  press_all(tab, ["Plan", "Edit Backbone"])
  tab.type("Its splices are", "series")
  tab.click("Save")
  tab.click("Splice")
  record(tab, ["0.01"])
  expect tab.is_visible("575 of 576 splices finished")
}

test "a plan that's half on live strands doesn't hang the page" {
  set_time_limit(30s)
  var joint = largest_joint(:parallel)
  for number in 1..=288 { joint.mark_live(west(number)) }
  tab = open_with(joint)
  record(tab, ["0.03"; 12])
  expect tab.is_visible("12 of 576 splices finished")
}

test "a long lit ring whose splices all wait for a redo doesn't hang the page" {
  set_time_limit(2m)
  var joint = largest_joint(:series)
  joint.mark_live(east(576))
  for slot in joint.slots()[..288] { joint.fuse(slot, 31, is_tested: true) }
  for slot in joint.slots()[288..575] { joint.unplan(slot) }
  tab = open_with(joint)
  tab.click("Both are dark")
  record(tab, ["0.01"])
  expect tab.is_visible("287 of 289 splices finished") and joint.provisional.size == 288
}

type Trouble = bad_readings | lit_at_the_end | half_live | half_broken

// The page finds them all at each change. This stands for twenty changes, and runs out of time if
// a status searches the joint once for each splice.
test "the largest joint's statuses are quick to find, whatever has gone wrong" {
  set_time_limit(30s)
  var joint = largest_joint(each(Layout.parallel, Layout.series))
  trouble = each(Trouble.all)
  slots = joint.slots()
  for at, slot in slots {
    match trouble {
      :bad_readings | :lit_at_the_end => joint.fuse(slot, 31)
      :half_live => if at % 2 == 0 { joint.mark_live(west(at + 1)) }
      :half_broken => if at % 2 == 0 { joint.snap(slot, :right, 10) }
    }
  }

  if trouble == :lit_at_the_end { joint.mark_live(east(576)) }
  for start in slots[..20] {
    is_all_done = slots.count(slot => status_of(joint, slot).is_finished) == 576
    expect (next_slot(joint, start) is none) == is_all_done
  }
}

test "the largest plan gives way to as many existing splices, and then waits for them" {
  set_time_limit(2m)
  tab = open_with(largest_joint(each(Layout.parallel, Layout.series)))
  enter_existing(tab, 1, 1, 1, 1, count: 576)
  press_all(tab, ["Splice", "Both are dark", "Opened"])
  record(tab, ["0.03"])
  expect tab.is_visible("Tray 49, slot 2") and tab.is_visible("1 of 576 splices finished")
}

test "all of the largest joint's splices change route at once, and stay in service" {
  set_time_limit(2m)
  var joint = largest_joint(:series)
  other = joint.add_route(Route { name: "Other", allowance: 30, layout: :series })
  for slot in joint.slots() { joint.fuse(slot, 0.02) }
  joint.mark_live(east(576))
  tab = open_with(joint)
  press_all(tab, ["Plan", "Select all rows shown", "Select all 576", "Change route"])
  tab.type("New route", "{other}")
  tab.click("Save")
  expect tab.texts(css(".route small")) == ["0 of 0 spliced", "576 of 576 spliced"]
  expect tab.is_visible("Total in series: 11.52 of 30.00 dB")
  expect tab.texts(css("tbody .badge")).join(", ") == ["In service"; 25].join(", ")
}

test "the largest joint's existing splices are all marked live, and then dark" {
  set_time_limit(2m)
  var joint = largest_joint(:parallel)
  joint.enter_existing(run_of(west(1), east(1), slot_at(1), count: 576))
  tab = open_with(joint)
  tab.click("Cables")
  for verb in ["live", "dark"] {
    tab.type("Strand numbers in West", "1-576")
    tab.click("Mark {verb} in West")
  }

  expect tab.is_visible("Mark 1152 live strands dark?")
  tab.click("Yes, mark dark")
  expect tab.texts(css("p.marked")) == ["None marked live", "None marked live"]
}

test "the largest joint is read back from its file with half of its existing splices opened" {
  set_time_limit(2m)
  var joint = largest_joint(:parallel)
  slots = joint.enter_existing(run_of(west(1), east(1), slot_at(1), count: 576))
  for slot in slots[..288] { joint.open_existing(slot, true) }
  for slot in joint.slots()[..288] { joint.fuse(slot, 0.02) }
  expect read_joint(json.encode(joint)) == joint
}
