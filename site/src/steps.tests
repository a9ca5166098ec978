// Steps that the page tests share.
import test_tabs { BrowserTab, css, open_blank_tab, open_tab, role }

pub fn record(tab: BrowserTab, losses: [Str]) {
  for loss in losses {
    tab.type(css("#loss"), loss)
    tab.click("Record")
  }
}

// The place and the status of the splice in hand.
pub fn in_hand(tab: BrowserTab) -> Text {
  tab.texts(css("#splice h2, #splice header .badge")).join(": ")
}

pub fn offers_a_cut(tab: BrowserTab) -> Bool {
  tab.count(css("#loss, .electrodes, .cut")) > 0 or tab.is_visible(role(:button, "Opened"))
}

pub fn asks_for_a_test(tab: BrowserTab) -> Bool {
  not offers_a_cut(tab) and tab.is_visible("Both are dark") and tab.is_enabled("Both are dark")
}

pub fn test_and_record(tab: BrowserTab, loss: Str) {
  tab.click("Both are dark")
  record(tab, [loss])
}

pub fn report_break(tab: BrowserTab, strand: Str, length: Int) {
  tab.click("It broke: {strand}")
  tab.type("Length left, in cm", "{length}")
  tab.click("Record the break")
}

pub fn press_all(tab: BrowserTab, presses: [Str]) {
  for press in presses { tab.click(press) }
}

pub fn fill(tab: BrowserTab, fields: [(Str, Str)]) {
  for (label, text) in fields { tab.type(label, text) }
}

pub fn mark_live(tab: BrowserTab, cable: Str, numbers: Str) {
  tab.click("Cables")
  tab.type("Strand numbers in {cable}", numbers)
  tab.click("Mark live in {cable}")
  tab.click("Splice")
}

// Another tab takes these steps, and this one doesn't hear of it.
pub fn save_unheard(tab: BrowserTab, steps: fn(BrowserTab)) {
  other = open_tab("/", browser: "other")
  other.store(:unsent, "job", tab.stored(:unsent, "job"))
  steps(other)
  tab.store(:unsent, "job", other.stored(:unsent, "job"), is_heard: false)
}

// Fills in the form for existing splices from the example's feeder to its trunk.
pub fn type_existing(tab: BrowserTab, from: Int, to: Int, tray: Int, slot: Int, count: Int = 1) {
  press_all(tab, ["Plan", "Add existing splices"])
  fill(tab, [
    ("From strand number", "{from}"),
    ("To strand number", "{to}"),
    ("How many, counting up", "{count}"),
    ("Tray", "{tray}"),
    ("First slot", "{slot}"),
  ])
}

pub fn enter_existing(tab: BrowserTab, from: Int, to: Int, tray: Int, slot: Int, count: Int = 1) {
  type_existing(tab, from, to, tray, slot, count: count)
  tab.click("Save")
}

// What the plan says of a slot, after its place.
pub fn plan_row(tab: BrowserTab, place: Str) -> Text {
  tab.texts(css("tbody tr")).filter_map(row => row.cut_text("{place} ").1).join(" and ")
}

// Selects these splices on Plan, and fills in the form that changes their route.
pub fn choose_route(tab: BrowserTab, tray: Int, slots: [Int], route: Int) {
  tab.click("Plan")
  for slot in slots { tab.click("Select Tray {tray}, slot {slot}") }
  tab.click("Change route")
  tab.type("New route", "{route}")
}

pub fn change_route(tab: BrowserTab, tray: Int, slots: [Int], route: Int) {
  choose_route(tab, tray, slots, route)
  tab.click("Save")
}

pub fn sheet(tab: BrowserTab) -> List<Text> {
  press_all(tab, ["Diagram", "Download CSV"])
  (tab.downloads().last() else panic("it's downloaded")).text()
    .replace(`"`, "")
    .lines()
    .map(row => "{row}")
}

pub fn save_and_reopen(tab: BrowserTab) {
  choose(tab, "Save to a file")
  open_file(tab, tab.downloads()[0].body)
  tab.click("Close it")
}

pub fn choose(tab: BrowserTab, item: Str) {
  tab.click("Menu")
  tab.click(item)
}

pub fn open_file(tab: BrowserTab, contents: [u8]) {
  tab.add_file("joint.json", "application/json", contents)
  choose(tab, "Open a file")
  tab.drop_files(css(".drop-zone"), ["joint.json"])
}

// The example, with the ring's first splice in service and its second in hand.
pub fn open_lit_ring() -> BrowserTab {
  tab = open_tab("/")
  tab.click("Tray 2 0/6")
  record(tab, ["0.03"])
  mark_live(tab, "Nakuru feeder", "17")
  tab
}

// Both of the ring's splices wait for the existing one in tray 3, slot 1, and the first is in hand.
pub fn begin_spur(tab: BrowserTab) -> BrowserTab {
  enter_existing(tab, 17, 17, 3, 1)
  press_all(tab, ["Splice", "Tray 2 0/6"])
  tab
}

pub fn open_phone(has_touch: Bool = true, height: Int = 800) -> BrowserTab {
  tab = open_blank_tab()
  if has_touch { tab.add_touch_screen() }
  tab.visit("/")
  tab.resize(390, height)
  tab
}
