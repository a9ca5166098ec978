// Undo and Restore.
import extra/undo
import ./job { Job }
import ./notices
import ./other_tabs
import ./questions

// `summary` describes the change that led to this version.
data Version { job: Job, summary: Text }

pub type Direction = back | forward

var history = undo.History<Version>.new(max_steps: 100)
var last_summary = ""

// The steps lapse once this tab takes up another's save, since taking one would erase that.
var saves_taken_up = 0
live has_lapsed = @saves_taken_up != job.saves_taken_up

pub live can_undo = not @has_lapsed and @history.can_undo()
pub live can_redo = not @has_lapsed and @history.can_redo()

pub fn forget_all() {
  @history.clear()
  @saves_taken_up = job.saves_taken_up
}

// Adds a step for the change that has just been made to `earlier`.
pub fn remember(take earlier: Job, summary: Str) {
  if @has_lapsed { forget_all() }
  @history.record(Version { job: earlier, summary: @last_summary })
  @last_summary = summary
}

// Undoes a change, or restores one. It asks first if that would lose a live mark, or take a splice
// out of service.
pub action travel(direction: Direction) {
  skip if running

  var version = Version { job: job.whole, summary: @last_summary }

  // A History shows its next version only by stepping to it. So this steps there to see what's at
  // stake, and straight back, which leaves the history as it was in case the answer is no.
  if not step(direction, edit version) { return }
  darkened = job.joint.live_ends.difference(version.job.joint.live_ends).keys()
  exposed = job.joint.leaving_service(version.job.joint)
  step(if direction == :back { :forward } else { :back }, edit version)

  if not await questions.confirm_dark(darkened) { return }
  if darkened.is_empty() and not await questions.confirm_out_of_service(exposed) { return }

  // Another tab may have chosen a slot meanwhile, which leaves no step to take.
  if not step(direction, edit version) { return }
  if other_tabs.save_unless_behind(version.job) is some(problem) { return notices.warn(problem) }
  notice = if direction == :back {
    "Undone: {@last_summary}."
  } else {
    "Restored: {version.summary}."
  }

  notices.announce(notice, 5s)
  @last_summary = version.summary
}

fn step(direction: Direction, edit version: Version) -> ignorable Bool {
  if @has_lapsed { return false }
  if direction == :back { @history.undo(edit version) } else { @history.redo(edit version) }
}
