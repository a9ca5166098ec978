// The joint that's being worked on, which is saved in the browser at every change.
import json { Json }
import storage
import extra/undo
import widgets/dialog
import widgets/toasts
import ./answer
import ./example { example_joint }
import ./rules/cable { End }
import ./rules/guide { next_slot, status_of }
import ./rules/joint { Joint }
import ./rules/refusal { Refusal }
import ./rules/splice { Slot }
import ./unread
import ./words

// The guide shows `place` itself if it `is_held`, and otherwise the next splice from there. Both
// are saved, so that a reload doesn't put another splice under the reading that's about to be
// typed.
data Job {
  joint: Joint,
  place: Slot = Slot { tray: 1, position: 1 },
  is_held: Bool = false,
  is_example: Bool = false,
  // It goes up as each joint is opened, since two joints may have the same numbers in a slot.
  serial: Int = 0,
}

Job is Json

// `summary` describes the change that led to this version.
data Version { job: Job, summary: Text }

const changed_elsewhere =
  "Another tab has changed the joint, so that wasn't done. Check it, and try again."

var history = undo.History<Version>.new(max_steps: 100)
var last_summary = ""

// A reading can't be taken again once the joint is closed, so it's kept in the area that outlasts a
// flat battery.
live store = storage.slot(
  "job",
  Job { joint: example_joint(), is_example: true },
  area: :unsent,
  shows_notice: false,
  on.outside_change: take_up_outside_change(),
)

// While its own saves fail, the slot takes up none of another tab's. So this tab reads the
// browser's copy itself, and compares it with the joint from before the failure.
var last_saved = Joint()
var last_stored: Job? = none

pub live is_overtaken =
  @last_stored is some(job) and job.joint != @last_saved and job.joint != @joint

pub live joint = @store.value.joint
pub live statuses = Map.of(@joint.slots(), slot => (slot, status_of(@joint, slot)))
pub live current: Slot? = @store.value.current()
pub live is_example = @store.value.is_example
pub live serial = @store.value.serial
pub live is_unreadable = @store.is_unreadable
pub live is_unsaved = @store.has_failed
pub live can_undo = @history.can_undo()
pub live can_redo = @history.can_redo()

fn take_up_outside_change() {
  @history.clear()
  answer.forget()
}

fn Job.current(self) -> Slot? {
  if @is_held and @joint.ends_in(@place) is not none { @place } else { next_slot(@joint, @place) }
}

fn present() -> Version { Version { job: @store.value, summary: @last_summary } }

// A tab that's frozen, or in the back/forward cache, misses what other tabs save.
task catch_up_on_waking {
  loop {
    await Window.wait_for(["visibilitychange", "pageshow"])
    answer.forget_if_old()
    catch_up()
  }
}

// Takes up any save that this tab has missed, and returns whether there was one.
pub fn catch_up() -> ignorable Bool {
  shown = @store.value
  @store.read_again()
  unread.look_again()
  stored = stored_while_unsaved()
  if stored != @last_stored { answer.forget() }
  @last_stored = stored
  @store.value != shown
}

fn stored_while_unsaved() -> Job? {
  if @is_unsaved { json.try_decode<Job>(try Storage.get(:unsent, "job")) } else { none }
}

// Saves the job, or returns why not. If this tab has missed a save, it takes that up instead.
fn write(take job: Job) -> Text? {
  if catch_up() { return changed_elsewhere }
  if job.joint != @joint or job.current() != @current { answer.forget() }
  if not @is_unsaved { @last_saved = @joint }

  // Where `set` would erase the other tab's work, `change` leaves this tab's unsaved.
  if @is_overtaken { @store.change(it => it = copy job) } else { @store.set(job) }
  @last_stored = stored_while_unsaved()
  none
}

fn warn(problem: Text?) {
  if problem is some(text) { toasts.show(text, kind: :error) }
}

// If this tab has missed a save, it takes that up, and says that the press wasn't acted on.
pub fn is_up_to_date() -> Bool {
  has_missed_a_save = catch_up()
  if has_missed_a_save { warn(changed_elsewhere) }
  not has_missed_a_save
}

// A routine notice takes the last one's place. Only a toast that has a button can be taken back.
action announce(text: Text, duration: Duration) {
  restart if running

  _ = await toasts.show_with_button(text, "OK", duration: duration)
}

fn save(summary: Str, take job: Job) -> Text? {
  earlier = present()
  if write(job) is some(problem) { return problem }
  @history.record(earlier)
  @last_summary = summary
  announce("{summary}.", 3s)
  none
}

// Changes the joint, or returns why that was refused.
pub fn change(summary: Str, make_change: fn(edit Joint) fails Refusal) -> Text? {
  var job = @store.value
  make_change(edit job.joint) catch refusal { return words.refusal(@joint, refusal) }
  save(summary, job)
}

// The same, for a button that has no form to show a refusal in.
pub fn change_or_warn(summary: Str, make_change: fn(edit Joint) fails Refusal) {
  warn(change(summary, make_change))
}

// Works on one splice. The guide stays on it until it's finished, and then moves on.
pub fn work_on(slot: Slot, summary: Str, work: fn(edit Joint) fails Refusal) {
  var job = @store.value
  work(edit job.joint) catch refusal { return warn(words.refusal(@joint, refusal)) }
  job.place = slot
  job.is_held = job.joint.existing.has(slot) or not status_of(job.joint, slot).is_finished
  warn(save(summary, job))
}

pub fn open(take joint: Joint, is_example: Bool = false) {
  warn(save("Opened {words.title(joint)}", Job { joint, is_example, serial: @serial + 1 }))
  @history.clear()
  answer.forget()
}

pub fn report_dark(slot: Slot) {
  if is_up_to_date() { answer.give(slot) }
}

// It looks at the time, since a press may come before the page has noticed a lapse.
pub fn is_tested(slot: Slot) -> Bool {
  answer.forget_if_old()
  answer.slot == slot
}

// The live strand on whose account this splice has to be tested for light before its next try.
pub fn light_to_test_for(slot: Slot) -> End? {
  if answer.slot == slot { none } else { @joint.light_in_series(slot) }
}

pub fn hold(slot: Slot) {
  warn(write(Job { ..@store.value, place: slot, is_held: true }))
}

pub fn move_on() { warn(write(Job { ..@store.value, is_held: false })) }

pub type Direction = back | forward

fn step(direction: Direction, edit version: Version) -> ignorable Bool {
  if direction == :back { @history.undo(edit version) } else { @history.redo(edit version) }
}

// Undoes a change, or restores one. It asks first if that would lose a live mark, or take a splice
// out of service.
pub action travel(direction: Direction) {
  skip if running

  var version = present()
  if not step(direction, edit version) { return }
  darkened = @joint.live_ends.difference(version.job.joint.live_ends).keys()
  exposed = @joint.leaving_service(version.job.joint)
  step(if direction == :back { :forward } else { :back }, edit version)
  if not await confirm_dark(darkened) { return }
  if darkened.is_empty() and not await confirm_out_of_service(exposed) { return }

  // Another tab may have chosen a slot meanwhile, which leaves no step to take.
  if not step(direction, edit version) { return }
  if write(version.job) is some(problem) { return warn(problem) }
  notice = if direction == :back {
    "Undone: {@last_summary}."
  } else {
    "Restored: {version.summary}."
  }

  announce(notice, 5s)
  @last_summary = version.summary
}

// Asks about the joint as it is now. A yes doesn't count if another tab has changed it meanwhile.
pub fn confirm(question: Str, detail: Str, accept: Str) -> Bool {
  claim if result { dialog.confirm returned true }

  asked_about = copy @joint
  is_sure = await dialog.confirm(question, detail: detail, accept: accept, is_destructive: true)
  if not is_sure or @joint == asked_about { return is_sure }
  warn(changed_elsewhere)
  false
}

pub fn confirm_dark(ends: [End]) -> Bool {
  claim if result and not ends.is_empty() { dialog.confirm returned true }

  paired = @joint.paired_among(ends)
  name = match ends {
    [] => return true
    [only] => words.strand(@joint, only)
    [one, other] if not paired.is_empty() =>
      "{words.strand(@joint, one)} and {words.strand(@joint, other)}"
    else => "{ends.size} live strands"
  }

  var detail = "The guide will offer a dark strand for cutting. Test for light first."
  if not paired.is_empty() {
    detail.add(
      " An existing splice's strands go dark together, so that covers {words.by_cable(@joint, paired)}."
    )
  }

  await confirm("Mark {name} dark?", detail, "Yes, mark dark")
}

fn confirm_out_of_service(slots: [Slot]) -> Bool {
  claim if result and not slots.is_empty() { dialog.confirm returned true }

  name = match slots {
    [] => return true
    [only] => words.place(only)
    else => "{slots.size} splices"
  }

  detail =
    "The guide may offer a splice for cutting once it's out of service. Test for light first."
  await confirm("Take {name} out of service?", detail, "Yes, take out of service")
}
