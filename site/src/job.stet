// The joint that's being worked on, which is saved in the browser at every change.
import json { Json }
import storage
import ./example { example_joint }
import ./rules/guide { next_slot, status_of }
import ./rules/joint { Joint }
import ./rules/splice { Slot }

// The guide shows `place` itself if it `is_held`, and otherwise the next splice from there. Both
// are saved, so that a reload doesn't put another splice under the reading that's about to be
// typed.
pub data Job {
  joint: Joint,
  place: Slot = Slot { tray: 1, position: 1 },
  is_held: Bool = false,
  is_example: Bool = false,
  // It goes up as each joint is opened, since two joints may have the same numbers in a slot.
  serial: Int = 0,
}

pub Job is Json

// These only go up, so that other files can tell what has happened, even if it's been undone since.
pub var own_changes = 0     // The times that this tab has changed the joint, or the slot in hand.
pub var saves_taken_up = 0  // The times that it has taken another tab's job in place of its own.

// A reading can't be taken again once the joint is closed, so it's kept in the area that outlasts a
// flat battery.
live store = storage.slot(
  "job",
  Job { joint: example_joint(), is_example: true },
  area: :unsent,
  shows_notice: false,
  on.outside_change: @saves_taken_up += 1,
)

pub live whole = @store.value
pub live joint = @store.value.joint
pub live statuses = Map.of(@joint.slots(), slot => (slot, status_of(@joint, slot)))
pub live current: Slot? = @store.value.current()
pub live is_example = @store.value.is_example
pub live serial = @store.value.serial
pub live is_unreadable = @store.is_unreadable
pub live is_unsaved = @store.has_failed

fn Job.current(self) -> Slot? {
  if @is_held and @joint.ends_in(@place) is not none { @place } else { next_slot(@joint, @place) }
}

// Takes up what the browser holds, unless this tab has unsaved work.
pub fn read_again() { @store.read_again() }

// What the browser holds, whether or not this tab has taken it up.
pub fn in_browser() -> Job? { json.try_decode<Job>(try Storage.get(:unsent, "job")) }

// Every save comes by way of other_tabs.stet, which finds out whether this tab `is_overtaken`.
pub fn write(take job: Job, is_overtaken: Bool) {
  if job.joint != @joint or job.current() != @current { @own_changes += 1 }

  // Where `set` would erase the other tab's work, `change` leaves this tab's unsaved.
  if is_overtaken { @store.change(it => it = copy job) } else { @store.set(job) }
}
