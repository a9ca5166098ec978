// A saved joint that can't be read may hold the only copy of a day's readings.
import test_tabs { BrowserTab, css, open_tab }

with test_tabs

const cut_short = `{"joint": 12`

fn open_with(text: Str, key: Str = "job") -> BrowserTab {
  tab = open_tab("/")
  tab.store(:unsent, key, text)
  tab.reload()
  tab
}

// What each notice's button downloads.
fn offered(tab: BrowserTab) -> List<Text> {
  earlier = tab.downloads().size
  for at in 0..tab.count(css(".unread")) {
    tab.click(css(".unread:nth-child({at + 1} of .unread) button", text: "Download it"))
  }

  tab.downloads()[earlier..].map(file => file.text())
}

test "an unreadable joint can be downloaded until it's discarded, which takes a yes" {
  tab = open_with(cut_short)
  tab.click("Tray 2 0/6")
  tab.reload()
  tab.click("Start your own joint")
  expect tab.has_text(css("body"), "can't be read") and offered(tab) == [cut_short]

  for press in ["Discard it", "Cancel"] { tab.click(press) }
  expect offered(tab) == [cut_short]
  for press in ["Discard it", "Yes, discard it"] { tab.click(press) }
  expect not tab.has_text(css("body"), "can't be read")
  tab.reload()
  expect offered(tab) == [] and tab.texts(css("h1")) == ["New joint"]
}
