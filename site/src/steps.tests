// Steps that the page tests share.
import test_tabs { BrowserTab, css }

pub fn record(tab: BrowserTab, losses: [Str]) {
  for loss in losses {
    tab.type(css("#loss"), loss)
    tab.click("Record")
  }
}

// The place and the status of the splice in hand.
pub fn in_hand(tab: BrowserTab) -> Text {
  tab.texts(css("#splice h2, #splice header .badge")).join(": ")
}

pub fn report_break(tab: BrowserTab, strand: Str, length: Int) {
  tab.click("It broke: {strand}")
  tab.type("Length left, in cm", "{length}")
  tab.click("Record the break")
}

pub fn fill(tab: BrowserTab, fields: [(Str, Str)]) {
  for (label, text) in fields { tab.type(label, text) }
}

pub fn mark_live(tab: BrowserTab, cable: Str, numbers: Str) {
  tab.click("Cables")
  tab.type("Strand numbers in {cable}", numbers)
  tab.click("Mark live in {cable}")
  tab.click("Splice")
}
