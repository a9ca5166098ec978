import widgets/dialog
import ../rules/names { Names }

// A press outside doesn't close it, since a slip of the thumb would lose a half-filled form.
pub view FormDialog(
  title: Str,
  verb: Str = "Save",
  problem: Str? = none,
  children: view(),
  on.save,
  on.close,
) {
  <dialog.AlertDialog class="form-dialog" aria-label={title} on.close={on.close()}>
    <form on.submit={on.save()}>
      <h2>{title}</h2>
      children()
      if problem is some(text) { <p class="problem alert danger" role="alert">{text}</p> }
      <footer>
        <button type="button" on.click={on.close()}>"Cancel"</button>
        <button class="primary">{verb}</button>
      </footer>
    </form>
  </dialog.AlertDialog>
}

// Saves a form, or returns why not. If what it edits is no longer as it was `opened`, this has the
// form `show` the newer one instead. `current` gives none for something new, or that's been
// removed.
pub fn save_unless_changed<T: Equal + Copy + Owned>(
  opened: T?,
  current: fn() -> T?,
  save: fn() -> Text?,
  show: fn(T),
) -> Text? {
  // A refused save may have brought news of a change, so this looks again afterward.
  if current() is none or current() == opened {
    problem = try save()
    if current() is none or current() == opened { return problem }
  }

  show(try current())
  "Another tab has changed this since you opened it, so nothing was saved. These are the newer values."
}

// Why a cable or a route can't have this name, given those of the `others` of its kind.
pub fn name_problem(noun: Str, name: Str, others: [Str]) -> Text? {
  var taken = Names(others)
  match try taken.add(name) {
    :blank => "Give the {noun} a name."
    :taken => "Another {noun} has that name."
  }
}
