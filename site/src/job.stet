// The joint that's being worked on, which is saved in the browser at every change.
import json { Json }
import storage
import widgets/toasts
import ./example { example_joint }
import ./rules/guide { next_slot, status_of }
import ./rules/joint { Joint }
import ./rules/refusal { Refusal }
import ./rules/splice { Slot }
import ./words

// The guide shows `place` itself if it `is_held`, and otherwise the next splice from there. Both
// are saved, so that a reload doesn't put another splice under the reading that's about to be
// typed.
data Job {
  joint: Joint,
  place: Slot = Slot { tray: 1, position: 1 },
  is_held: Bool = false,
  is_example: Bool = false,
}

Job is Json

// A reading can't be taken again once the joint is closed, so it's kept in the area that outlasts a
// flat battery.
live store = storage.slot("job", Job { joint: example_joint(), is_example: true }, area: :unsent)

pub live joint = @store.value.joint
pub live statuses = Map.of(@joint.slots(), slot => (slot, status_of(@joint, slot)))
pub live current: Slot? = @store.value.current()

fn Job.current(self) -> Slot? {
  if @is_held and @joint.splices.has(@place) { @place } else { next_slot(@joint, @place) }
}

fn save(summary: Str, take job: Job) {
  @store.set(job)
  toasts.show("{summary}.", duration: 3s)
}

// Works on one splice. The guide stays on it until it's finished, and then moves on.
pub fn work_on(slot: Slot, summary: Str, work: fn(edit Joint) fails Refusal) {
  var job = @store.value
  work(edit job.joint) catch refusal {
    toasts.show(words.refusal(@joint, refusal), kind: :error)
    return
  }

  job.place = slot
  job.is_held = not status_of(job.joint, slot).is_finished
  save(summary, job)
}

pub fn hold(slot: Slot) {
  @store.set(Job { ..@store.value, place: slot, is_held: true })
}

pub fn move_on() { @store.change(job => job.is_held = false) }
