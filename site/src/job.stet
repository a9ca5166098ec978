// The joint that's being worked on, which is saved in the browser at every change.
import json { Json }
import storage
import ./answer
import ./example { example_joint }
import ./notices
import ./rules/cable { End }
import ./rules/guide { next_slot, status_of }
import ./rules/joint { Joint }
import ./rules/splice { Slot }
import ./unread
import ./words

// The guide shows `place` itself if it `is_held`, and otherwise the next splice from there. Both
// are saved, so that a reload doesn't put another splice under the reading that's about to be
// typed.
pub data Job {
  joint: Joint,
  place: Slot = Slot { tray: 1, position: 1 },
  is_held: Bool = false,
  is_example: Bool = false,
  // It goes up as each joint is opened, since two joints may have the same numbers in a slot.
  serial: Int = 0,
}

pub Job is Json

// A reading can't be taken again once the joint is closed, so it's kept in the area that outlasts a
// flat battery.
live store = storage.slot(
  "job",
  Job { joint: example_joint(), is_example: true },
  area: :unsent,
  shows_notice: false,
  on.outside_change: take_up_outside_change(),
)

// While its own saves fail, the slot takes up none of another tab's. So this tab reads the
// browser's copy itself, and compares it with the joint from before the failure.
var last_saved = Joint()
var last_stored: Job? = none

pub live is_overtaken =
  @last_stored is some(job) and job.joint != @last_saved and job.joint != @joint

pub live whole = @store.value
pub live joint = @store.value.joint
pub live statuses = Map.of(@joint.slots(), slot => (slot, status_of(@joint, slot)))
pub live current: Slot? = @store.value.current()
pub live is_example = @store.value.is_example
pub live serial = @store.value.serial
pub live is_unreadable = @store.is_unreadable
pub live is_unsaved = @store.has_failed

pub var saves_taken_up = 0

fn take_up_outside_change() {
  @saves_taken_up += 1
  answer.forget()
}

fn Job.current(self) -> Slot? {
  if @is_held and @joint.ends_in(@place) is not none { @place } else { next_slot(@joint, @place) }
}

// A tab that's frozen, or in the back/forward cache, misses what other tabs save.
task catch_up_on_waking {
  loop {
    await Window.wait_for(["visibilitychange", "pageshow"])
    answer.forget_if_old()
    catch_up()
  }
}

// Takes up any save that this tab has missed, and returns whether there was one.
pub fn catch_up() -> ignorable Bool {
  shown = @store.value
  @store.read_again()
  unread.look_again()
  stored = stored_while_unsaved()
  if stored != @last_stored { answer.forget() }
  @last_stored = stored
  @store.value != shown
}

fn stored_while_unsaved() -> Job? {
  if @is_unsaved { json.try_decode<Job>(try Storage.get(:unsent, "job")) } else { none }
}

// Saves the job, or returns why not. If this tab has missed a save, it takes that up instead.
pub fn write(take job: Job) -> Text? {
  if catch_up() { return words.changed_elsewhere }
  if job.joint != @joint or job.current() != @current { answer.forget() }
  if not @is_unsaved { @last_saved = @joint }

  // Where `set` would erase the other tab's work, `change` leaves this tab's unsaved.
  if @is_overtaken { @store.change(it => it = copy job) } else { @store.set(job) }
  @last_stored = stored_while_unsaved()
  none
}

// If this tab has missed a save, it takes that up, and says that the press wasn't acted on.
pub fn is_up_to_date() -> Bool {
  has_missed_a_save = catch_up()
  if has_missed_a_save { notices.warn(words.changed_elsewhere) }
  not has_missed_a_save
}

pub fn report_dark(slot: Slot) {
  if is_up_to_date() { answer.give(slot) }
}

// It looks at the time, since a press may come before the page has noticed a lapse.
pub fn is_tested(slot: Slot) -> Bool {
  answer.forget_if_old()
  answer.slot == slot
}

// The live strand on whose account this splice has to be tested for light before its next try.
pub fn light_to_test_for(slot: Slot) -> End? {
  if answer.slot == slot { none } else { @joint.light_in_series(slot) }
}
