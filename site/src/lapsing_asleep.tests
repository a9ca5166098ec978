// How long Both are dark counts for, on a phone that sleeps. These are apart from lapsing.tests
// since the fake clock goes for a whole file, and a tab that has it can't be reloaded.
import test_tabs { BrowserTab, css, open_tab, wait }
import ./light_test { WallClock }
import ./steps {
  asks_for_a_test, enter_existing, in_hand, mark_live, offers_a_cut, press_all, test_and_record,
}

with test_tabs, WallClock = JumpingClock {}

shared type JumpingClock { jumped: Duration = 0s }

JumpingClock is WallClock {
  fn now(self) -> Moment { Clock.now() + @jumped }
}

// Each of these waits for an answer in tray 2, slot 1. Both of the ring's splices wait for the one
// opening.
type Cut = first_try | redo | opening

fn come_to(cut: Cut) -> BrowserTab {
  tab = open_tab("/")
  if cut == :opening {
    enter_existing(tab, 17, 17, 3, 1)
  } else {
    mark_live(tab, "Njoro trunk", "17")
  }

  press_all(tab, ["Splice", "Tray 2 0/6"])
  if cut == :redo { test_and_record(tab, "0.9") }
  tab
}

// While a phone sleeps, its date moves on and its timers don't.
fn sleep_for(tab: BrowserTab, time: Duration) {
  tab.hide()
  WallClock.jumped += time
  tab.show()
}

test "an opening's answer lapses while the phone sleeps" {
  tab = open_tab("/")
  enter_existing(tab, 9, 40, 3, 1)
  tab.click("Splice")
  expect in_hand(tab) == "Tray 1, slot 5: Open first"
  tab.click("Both are dark")
  expect tab.is_visible("Opened")
  sleep_for(tab, 31m)
  expect asks_for_a_test(tab)
  press_all(tab, ["Both are dark", "Opened"])
  expect in_hand(tab) == "Tray 1, slot 5: To splice"
}

fn choose_slot(tab: BrowserTab, position: Int) {
  tab.click(css("[aria-label^='Slot {position}:']"))
}

type Step = other_slot | same_slot | other_screen | asleep | asleep_unannounced

// Takes a step, and returns how much of the answer's time that should use up.
fn take_step(tab: BrowserTab, step: Step) -> Duration {
  match step {
    :other_slot => for position in [2, 1] { choose_slot(tab, position) }
    :same_slot => choose_slot(tab, 1)
    :other_screen => press_all(tab, ["Find", "Splice"])
    :asleep => sleep_for(tab, 14m)
    :asleep_unannounced => {
      WallClock.jumped += 17m - 1s
      wait(1s)
    }
  }

  match step {
    :other_slot => 30m
    :same_slot | :other_screen => 0s
    :asleep => 14m
    :asleep_unannounced => 17m
  }
}

test "a cut is offered for just as long as its answer is fresh, and the guide has stayed" {
  set_time_limit(2m)
  tab = come_to(each(Cut.all))
  first = each(Step.all)
  for second in Step.all {
    tab.click("Both are dark")
    var left = 30m
    for step in [first, second] {
      left -= take_step(tab, step)
      expect if left > 0s { offers_a_cut(tab) } else { asks_for_a_test(tab) }
    }

    if left <= 0s { continue }
    sleep_for(tab, left - 1s)
    expect offers_a_cut(tab)
    sleep_for(tab, 1s)
    expect asks_for_a_test(tab)
  }
}

test "a press that comes before the page has seen the time isn't taken as tested" {
  cut = each(Cut.all)
  tab = come_to(cut)
  tab.click("Both are dark")
  saved = tab.stored(:unsent, "job")
  if cut != :opening { tab.type(css("#loss"), "0.03") }
  WallClock.jumped += 30m
  tab.click(if cut == :opening { "Opened" } else { "Record" })
  expect tab.stored(:unsent, "job") == saved and asks_for_a_test(tab)
}

test "a clock that's set back doesn't make an answer last longer" {
  tab = come_to(:first_try)
  tab.click("Both are dark")
  sleep_for(tab, 20m)
  expect offers_a_cut(tab)
  WallClock.jumped += each(-15m, -24h)
  wait(1s)
  sleep_for(tab, 10m)
  expect asks_for_a_test(tab)
}
