// Keeps this tab up with what the others save, and keeps it from saving over their work.
import storage
import ./job { Job }
import ./notices
import ./rules/joint { Joint }
import ./unread
import ./words

// While its own saves fail, a tab takes up none of another's. So it reads the browser's copy
// itself, and compares that with the joint from before the failure.
var joint_before_failure = Joint()
var browser_copy: Job? = none
var saves_passed_over = 0

// Whether another tab has changed the joint since this one's saves began to fail.
pub live is_overtaken = @browser_copy is some(theirs)
  and theirs.joint != @joint_before_failure
  and theirs.joint != job.joint

// It goes up at each save by another tab that this one learns of.
pub live saves_seen = job.saves_taken_up + @saves_passed_over

live watch = storage.watch("job", on.outside_change: catch_up())

task look_on_opening { unread.look_again(job.is_unreadable) }

// A tab that's frozen, or in the back/forward cache, misses what other tabs save.
task catch_up_on_waking {
  loop {
    await Window.wait_for(["visibilitychange", "pageshow"])
    catch_up()
  }
}

// Takes up any save that this tab has missed, and returns whether there was one.
pub fn catch_up() -> ignorable Bool {
  shown = job.whole
  job.read_again()
  unread.look_again(job.is_unreadable)
  found = browser_copy_if_unsaved()
  if found != @browser_copy { @saves_passed_over += 1 }
  @browser_copy = found
  job.whole != shown
}

fn browser_copy_if_unsaved() -> Job? {
  if job.is_unsaved { job.in_browser() } else { none }
}

// If this tab has missed a save, it takes that up, and says that the press wasn't acted on.
pub fn is_up_to_date() -> Bool {
  has_missed_a_save = catch_up()
  if has_missed_a_save { notices.warn(words.changed_elsewhere) }
  not has_missed_a_save
}

// Saves the job, or returns why not. If this tab has missed a save, it takes that up instead.
pub fn save_unless_behind(take changed: Job) -> Text? {
  if catch_up() { return words.changed_elsewhere }
  if not job.is_unsaved { @joint_before_failure = job.joint }
  job.write(changed, @is_overtaken)
  @browser_copy = browser_copy_if_unsaved()
  none
}
