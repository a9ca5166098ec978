// How long Both are dark counts for.
import clock { FakeClock }
import test_tabs { BrowserTab, css, open_tab, role, wait }
import ./steps { enter_existing, in_hand, mark_live, record }

with test_tabs, Clock = FakeClock()

fn offers_a_cut(tab: BrowserTab) -> Bool {
  tab.count(css("#loss, .electrodes, .cut")) > 0 or tab.is_visible(role(:button, "Opened"))
}

fn asks_for_a_test(tab: BrowserTab) -> Bool {
  not offers_a_cut(tab) and tab.is_enabled("Both are dark")
}

test "an answer lapses at another slot and after 30 minutes, but not at another screen" {
  tab = open_tab("/")
  mark_live(tab, "Njoro trunk", "17")
  for press in ["Tray 2 0/6", "Both are dark", "Tray 1 4/12"] { tab.click(press) }
  expect in_hand(tab) == "Tray 1, slot 5: To splice"
  tab.click("Tray 2 0/6")
  expect asks_for_a_test(tab)

  saved = tab.stored(:unsent, "job")
  for press in ["Both are dark", "Find"] { tab.click(press) }
  wait(29m)
  tab.click("Splice")
  expect tab.is_visible("Measured loss")
  wait(2m)
  expect in_hand(tab) == "Tray 2, slot 1: To splice" and asks_for_a_test(tab)
  expect tab.stored(:unsent, "job") == saved
}

test "an opening's answer lapses while the phone sleeps" {
  tab = open_tab("/")
  enter_existing(tab, 9, 40, 3, 1)
  tab.click("Splice")
  expect in_hand(tab) == "Tray 1, slot 5: Open first"
  tab.click("Both are dark")
  expect tab.is_visible("Opened")
  tab.hide()
  Clock.jump_after(0s, 31m)
  tab.show()
  expect asks_for_a_test(tab)
  for press in ["Both are dark", "Opened"] { tab.click(press) }
  expect in_hand(tab) == "Tray 1, slot 5: To splice"
}

// Each of these waits for an answer in tray 2, slot 1. Both of the ring's splices wait for the one
// opening.
type Cut = first_try | redo | opening

fn come_to(cut: Cut) -> BrowserTab {
  tab = open_tab("/")
  if cut == :opening {
    enter_existing(tab, 17, 17, 3, 1)
  } else {
    mark_live(tab, "Njoro trunk", "17")
  }

  for press in ["Splice", "Tray 2 0/6"] { tab.click(press) }
  if cut == :redo {
    tab.click("Both are dark")
    record(tab, ["0.9"])
  }

  tab
}

fn choose_slot(tab: BrowserTab, position: Int) {
  tab.click(css("[aria-label^='Slot {position}:']"))
}

// While a phone sleeps, its date moves on and its timers don't.
fn sleep_for(tab: BrowserTab, time: Duration) {
  tab.hide()
  Clock.jump_after(0s, time)
  tab.show()
}

type Step = other_slot | same_slot | other_screen | awake | asleep | asleep_unannounced
type Minutes = Int where 9 <= it <= 21
type Steps = List<(Step, Minutes)> where it.size <= 6

test "a cut is offered for just as long as its answer is fresh, and the guide has stayed" (
  cut: Cut,
  steps: Steps,
) {
  set_time_limit(2m)
  tab = come_to(cut)
  var minutes_left = 0
  for (step, minutes) in steps {
    if minutes_left <= 0 {
      tab.click("Both are dark")
      minutes_left = 30
    }

    match step {
      :other_slot => for position in [2, 1] { choose_slot(tab, position) }
      :same_slot => choose_slot(tab, 1)
      :other_screen => for press in ["Find", "Splice"] { tab.click(press) }
      :awake => wait(1m * minutes)
      :asleep => sleep_for(tab, 1m * minutes)
      :asleep_unannounced => Clock.jump_after(0s, 1m * minutes)
    }

    if step is :awake | :asleep_unannounced { wait(1s) }
    if step is :awake | :asleep | :asleep_unannounced { minutes_left -= minutes }
    if step == :other_slot { minutes_left = 0 }
    expect if minutes_left > 0 { offers_a_cut(tab) } else { asks_for_a_test(tab) }
  }
}

test "a press that comes before the page has seen the time isn't taken as tested" {
  cut = each(Cut.all)
  tab = come_to(cut)
  tab.click("Both are dark")
  saved = tab.stored(:unsent, "job")
  if cut != :opening { tab.type(css("#loss"), "0.03") }
  Clock.jump_after(0s, 30m)
  tab.click(if cut == :opening { "Opened" } else { "Record" })
  expect tab.stored(:unsent, "job") == saved and asks_for_a_test(tab)
}

test "a clock that's set back doesn't make an answer last longer" {
  tab = come_to(:first_try)
  tab.click("Both are dark")
  wait(20m)
  expect offers_a_cut(tab)
  Clock.jump_after(0s, each(-15m, -24h))
  if each(true, false) {
    wait(10m)
  } else {
    wait(1s)
    sleep_for(tab, 10m)
  }

  wait(1s)
  expect asks_for_a_test(tab)
}
