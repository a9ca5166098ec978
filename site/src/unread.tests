// A saved joint that can't be read may hold the only copy of a day's readings.
import test_tabs { BrowserTab, css, open_tab }
import ./steps { press_all, record }

with test_tabs

const cut_short = `{"joint": 12`

fn open_with(text: Str, key: Str = "job") -> BrowserTab {
  tab = open_tab("/")
  tab.store(:unsent, key, text)
  tab.reload()
  tab
}

// What each notice's button downloads.
fn offered(tab: BrowserTab) -> List<Text> {
  earlier = tab.downloads().size
  for at in 0..tab.count(css(".unread")) {
    tab.click(css(".unread:nth-child({at + 1} of .unread) button", text: "Download it"))
  }

  tab.downloads()[earlier..].map(file => file.text())
}

test "an unreadable joint can be downloaded until it's discarded, which takes a yes" {
  tab = open_with(cut_short)
  tab.click("Tray 2 0/6")
  tab.reload()
  tab.click("Start your own joint")
  expect tab.has_text(css("body"), "can't be read") and offered(tab) == [cut_short]

  press_all(tab, ["Discard it", "Cancel"])
  expect offered(tab) == [cut_short]
  press_all(tab, ["Discard it", "Yes, discard it"])
  expect not tab.has_text(css("body"), "can't be read")
  tab.reload()
  expect offered(tab) == [] and tab.texts(css("h1")) == ["New joint"]
}

type Mishap = first_visit | earlier_version | while_open | while_asleep | twice_over
type Sequel = nothing | reading | reload | other_screen | other_tab | full_browser

// Leaves unreadable text in the browser, and returns all of it.
fn let_happen(tab: BrowserTab, mishap: Mishap) -> List<Text> {
  odd = "\u{feff} Nakuru–Njoro \r\n\t\"0,03\" \n"
  match mishap {
    :first_visit => tab.store(:unsent, "job", odd)
    :earlier_version => tab.store(:unsent, "job.unread", odd)
    :while_open => {
      tab.store(:unsent, "job", odd)
      return [odd]
    }
    :while_asleep => {
      tab.store(:unsent, "job", odd, is_heard: false)
      tab.click("Slot 6: To splice")
      return [odd]
    }
    :twice_over => {
      tab.store(:unsent, "job", cut_short)
      tab.click("Slot 6: To splice")
      tab.store(:unsent, "job", odd)
      return [cut_short, odd]
    }
  }

  tab.reload()
  [odd]
}

test "however text came to be unreadable, and whatever follows, only its own discard loses it" {
  set_time_limit(2m)
  tab = open_tab("/")
  spoiled = let_happen(tab, each(Mishap.all))
  match each(Sequel.all) {
    :nothing => {}
    :reading => record(tab, ["0.02"])
    :reload => tab.reload()
    :other_screen => tab.click("Diagram")
    :other_tab => record(open_tab("/"), ["0.02"])
    :full_browser => {
      tab.set_storage_full(true)
      record(tab, ["0.02"])
      tab.set_storage_full(false)
    }
  }

  expect offered(tab).sorted() == spoiled.sorted()
  kept = offered(tab)[1..]
  tab.click(css(".unread:nth-child(1 of .unread) button", text: "Discard it"))
  tab.click("Yes, discard it")
  expect offered(tab) == kept
  tab.reload()
  expect offered(tab) == kept
}

test "a yes discards only the text that it was asked about, in every tab" {
  first = open_with(cut_short)
  second = open_tab("/")
  first.click("Discard it")
  second.click("Tray 2 0/6")
  first.click("Yes, discard it")
  expect offered(second) == [] and second.is_visible("Tray 2, slot 1")

  first.store(:unsent, "job", cut_short)
  first.click("Discard it")
  first.store(:unsent, "job", "newer")
  first.click("Yes, discard it")
  expect offered(first) == ["newer"]
}

test "a discard doesn't drop work that a full browser couldn't save" {
  tab = open_with(cut_short, key: each("job", "job.unread"))
  tab.set_storage_full(true)
  record(tab, ["0.01"])
  tab.set_storage_full(false)
  press_all(tab, ["Discard it", "Yes, discard it"])
  expect offered(tab) == [] and tab.is_visible("Slot 5: Done")
}
