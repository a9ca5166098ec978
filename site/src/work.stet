// What the technician can do to the splice in hand.
import ./changes
import ./job { Job }
import ./light_test
import ./notices
import ./other_tabs
import ./rules/cable { Centimeters, End }
import ./rules/joint { Joint }
import ./rules/refusal { Refusal }
import ./rules/route { Loss }
import ./rules/splice { Side, Slot }
import ./words { decibels, numbered, place }

// Choosing a slot is saved, but it isn't a step for Undo.
pub fn hold(slot: Slot) {
  notices.warn(other_tabs.save_unless_behind(Job { ..job.whole, place: slot, is_held: true }))
}

pub fn move_on() {
  notices.warn(other_tabs.save_unless_behind(Job { ..job.whole, is_held: false }))
}

pub fn report_dark(slot: Slot) {
  light_test.report_dark(slot)
  if is_on_phone() { return }
  Window.focus(if job.joint.existing.has(slot) { "splice" } else { "loss" })
}

// Opens the existing splice in `held`, for the planned one in `slot`.
pub fn open_existing(slot: Slot, held: Slot) {
  is_tested = light_test.is_tested(held)
  apply(slot, "Opened the splice in {place(held)}", it => it.open_existing(held, is_tested))
}

pub fn record(slot: Slot, loss: Loss) {
  summary = "Recorded {decibels(loss)} in {place(slot)}"
  is_tested = light_test.is_tested(slot)
  apply(slot, summary, it => it.fuse(slot, loss, is_tested: is_tested))
}

pub fn correct(slot: Slot, loss: Loss) {
  apply(slot, "Corrected {place(slot)} to {decibels(loss)}", it => it.correct(slot, loss))
}

pub fn keep(slot: Slot) {
  apply(slot, "Kept {place(slot)} as it is", it => it.keep(slot))
}

pub fn snap(slot: Slot, side: Side, length: Centimeters) {
  apply(slot, "Recorded a break in {place(slot)}", it => it.snap(slot, side, length))
}

pub fn mark_live(slot: Slot, end: End) {
  apply(slot, "Marked {numbered(job.joint, end)} live", it => it.mark_live(end))
}

pub fn move_to_spare(slot: Slot, side: Side, spare: End) {
  summary = "Moved {place(slot)} to {numbered(job.joint, spare)}"
  apply(slot, summary, it => it.move_to_spare(slot, side, spare))
}

// On a phone, focusing the field would put the keyboard over the strands' colors.
fn is_on_phone() -> Bool { Window.matches_media("(pointer: coarse)") }

fn apply(slot: Slot, summary: Str, change: fn(edit Joint) fails Refusal) {
  changes.work_on(slot, summary, change)

  // The warning is just above the card, so scrolling to the card would put it out of sight.
  if is_on_phone() {
    return Window.scroll_to(if job.is_unsaved { "unsaved" } else { "splice" })
  }

  wants_reading = job.current is some(next)
    and job.statuses.get(next) is some(:to_splice) | some(:redo)
    and light_test.needed_for(next) is none
  Window.focus(if wants_reading { "loss" } else { "splice" })
}
