// The latest answer of Both are dark. It isn't saved, and job.stet forgets it at any change.
import ./rules/splice { Slot }

const lifetime = 30m

// An answer's age goes by the date, since timers stop while a phone sleeps. The date is behind a
// port so that a test can make it jump.
pub port WallClock {
  now() -> Moment
}

pub data DeviceClock {}

pub DeviceClock is WallClock {
  fn now(self) -> Moment { Clock.now() }
}

data Answer { slot: Slot, given_at: Moment, checked_at: Moment }

var latest: Answer? = none

// The splice, planned or existing, whose strands were found dark.
pub live slot: Slot? = @latest?.slot

pub fn give(tested: Slot) {
  now = WallClock.now()
  @latest = Answer { slot: tested, given_at: now, checked_at: now }
}

pub fn forget() { @latest = none }

// Once the clock has been set back, there's no telling how old the answer is.
pub fn forget_if_old() {
  answer = @latest else return
  now = WallClock.now()
  is_fresh = answer.checked_at <= now < answer.given_at + lifetime
  @latest = if is_fresh { Answer { ..answer, checked_at: now } } else { none }
}

task watch_the_time {
  run while @slot is not none

  loop {
    await sleep(1s)
    forget_if_old()
  }
}
