// The test for light: the latest answer of Both are dark, and all that makes it lapse.
//
// An answer is for one splice, planned or existing. It isn't saved, so it's for one tab, and lapses
// on a reload. It also lapses when its `Occasion` has passed, and at the end of its `lifetime`.
import ./job
import ./other_tabs
import ./rules/cable { End }
import ./rules/splice { Slot }

const lifetime = 30m

// An occasion passes when another joint is opened, when this tab changes the joint or the slot in
// hand, and when another tab saves anything. These are all counts, so it never comes back.
data Occasion { serial: Int, own_changes: Int, other_saves: Int }

live occasion = Occasion {
  serial: job.serial,
  own_changes: job.own_changes,
  other_saves: other_tabs.saves_seen,
}

// An answer's age goes by the date, since timers stop while a phone sleeps. The date is behind a
// port so that a test can make it jump.
pub port WallClock {
  now() -> Moment
}

pub data DeviceClock {}

pub DeviceClock is WallClock {
  fn now(self) -> Moment { Clock.now() }
}

data Answer { slot: Slot, occasion: Occasion, given_at: Moment, checked_at: Moment }

var latest: Answer? = none
live answered: Slot? = if @latest?.occasion == @occasion { @latest?.slot } else { none }

// Records Both are dark, unless it was pressed for a joint that another tab has since changed.
pub fn report_dark(slot: Slot) {
  if not other_tabs.is_up_to_date() { return }
  now = WallClock.now()
  @latest = Answer { slot, occasion: @occasion, given_at: now, checked_at: now }
}

// This is for a view to draw by. A try or an opening goes by `is_tested`.
pub fn is_answered(slot: Slot) -> Bool { @answered == slot }

// It looks at the time, since a press may come before the page has noticed a lapse.
pub fn is_tested(slot: Slot) -> Bool {
  forget_if_old()
  is_answered(slot)
}

// The live strand on whose account this splice has to be tested for light before its next try.
pub fn needed_for(slot: Slot) -> End? {
  if is_answered(slot) { none } else { job.joint.light_in_series(slot) }
}

// Once the clock has been set back, there's no telling how old the answer is.
fn forget_if_old() {
  answer = @latest else return
  now = WallClock.now()
  is_fresh = answer.checked_at <= now < answer.given_at + lifetime
  @latest = if is_fresh { Answer { ..answer, checked_at: now } } else { none }
}

task check_each_second {
  run while @answered is not none

  loop {
    await sleep(1s)
    forget_if_old()
  }
}

task check_on_waking {
  loop {
    await Window.wait_for(["visibilitychange", "pageshow"])
    forget_if_old()
  }
}
