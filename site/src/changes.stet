// Makes a change to the joint: saves it, announces it, and gives Undo a step for it.
import ./job { Job }
import ./notices
import ./other_tabs
import ./rules/guide { status_of }
import ./rules/joint { Joint }
import ./rules/refusal { Refusal }
import ./rules/splice { Slot }
import ./undoing
import ./words

// Changes the joint, or returns why that was refused.
pub fn make(summary: Str, change: fn(edit Joint) fails Refusal) -> Text? {
  var changed = job.whole
  change(edit changed.joint) catch refusal { return words.refusal(job.joint, refusal) }
  commit(summary, changed)
}

// The same, for a button that has no form to show a refusal in.
pub fn make_or_warn(summary: Str, change: fn(edit Joint) fails Refusal) {
  notices.warn(make(summary, change))
}

// Works on one splice. The guide stays on it until it's finished, and then moves on.
pub fn work_on(slot: Slot, summary: Str, work: fn(edit Joint) fails Refusal) {
  var changed = job.whole
  work(edit changed.joint) catch refusal { return notices.warn(words.refusal(job.joint, refusal)) }
  changed.place = slot
  changed.is_held =
    changed.joint.existing.has(slot) or not status_of(changed.joint, slot).is_finished
  notices.warn(commit(summary, changed))
}

// Puts another joint in this one's place, which can't be undone.
pub fn open(take joint: Joint, is_example: Bool = false) {
  summary = "Opened {words.title(joint)}"
  notices.warn(commit(summary, Job { joint, is_example, serial: job.serial + 1 }))
  undoing.forget_all()
}

fn commit(summary: Str, take changed: Job) -> Text? {
  earlier = copy job.whole
  if other_tabs.save_unless_behind(changed) is some(problem) { return problem }
  undoing.remember(earlier, summary)
  notices.announce("{summary}.", 3s)
  none
}
