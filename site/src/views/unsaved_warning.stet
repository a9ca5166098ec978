// It's part of the page, where a toast could be dismissed or would cover a control.
import ../files
import ../job
import ../other_tabs

pub view UnsavedWarning() {
  task come_into_sight { Window.scroll_into_view("unsaved") }

  <div id="unsaved" class="unsaved call tone-danger">
    <p role="alert">
      <strong>"This browser hasn't saved the latest change. "</strong>
      "Reloading or closing the page will lose work."
      if other_tabs.is_overtaken {
        " Another tab has changed the joint since, and this one can't show that or save over it. Check its live marks there."
      }
    </p>
    <button disabled={job.joint.cables.is_empty()} on.click={files.download_joint()}>
      "Save to a file"
    </button>
  </div>
}
