import widgets/dialog

// A press outside doesn't close it, since a slip of the thumb would lose a half-filled form.
pub view FormDialog(
  title: Str,
  verb: Str = "Save",
  problem: Str? = none,
  children: view(),
  on.save,
  on.close,
) {
  <dialog.AlertDialog class="form-dialog" aria-label={title} on.close={on.close()}>
    <form on.submit={on.save()}>
      <h2>{title}</h2>
      children()
      if problem is some(text) { <p class="problem alert danger" role="alert">{text}</p> }
      <footer>
        <button type="button" on.click={on.close()}>"Cancel"</button>
        <button class="primary">{verb}</button>
      </footer>
    </form>
  </dialog.AlertDialog>
}
