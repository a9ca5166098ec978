import test_tabs { css, open_tab }

with test_tabs

test "the first screen names both ends of the next splice by color" {
  tab = open_tab("/")
  expect tab.is_visible("Tray 1, slot 5")
  expect tab.texts(css(".end-panel h3")) == ["Nakuru feeder #9", "Njoro trunk #9"]
  expect tab.texts(css(".tile")) == ["Blue tube", "Yellow strand", "Green tube", "Red strand"]
  expect tab.texts(css(".length")) == ["72 cm left", "96 cm left"]
  expect tab.texts(css(".live-warning")) == ["Live in this tube: blue, orange, green, and brown"]
}

test "the picture leads those two strands to the splicer, and lights the live ones" {
  tab = open_tab("/")
  expect tab.count(css(".left .tube .ink-blue, .left .wanted .ink-yellow")) == 2
  expect tab.count(css(".right .tube .ink-green, .right .wanted .ink-red")) == 2
  expect tab.count(css(".left .light")) == 4 and tab.count(css(".left .idle")) == 7
  expect tab.count(css(".right .light")) == 0 and tab.count(css(".right .idle")) == 7
}

test "every screen fits a small phone" {
  set_time_limit(2m)
  tab = open_tab("/")
  tab.resize(360, 740)
  for screen in ["Cables", "Plan", "Splice", "Diagram", "Find"] {
    tab.click(screen)
    expect not tab.overflows_horizontally(css("html"))
  }
}
