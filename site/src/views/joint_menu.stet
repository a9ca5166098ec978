// Starting, saving and opening a joint.
import icons { Icon }
import uploads
import widgets/dialog
import widgets/menus
import ../example { example_joint }
import ../files
import ../job
import ../rules/joint { Joint }

pub view JointMenu() {
  var is_choosing_file = false

  fn open(chosen: [File]) {
    files.open_file(chosen.first() else return)
    @is_choosing_file = false
  }

  <menus.Menu class="ghost icon" aria-label="Menu">
    view label() { <Icon name={icons.menu}/> }
    <menus.MenuItem on.click={files.open_joint(Joint())}>"Start a new joint"</menus.MenuItem>
    <menus.MenuItem disabled={job.joint.cables.is_empty()} on.click={files.download_joint()}>
      "Save to a file"
    </menus.MenuItem>
    <menus.MenuItem on.click={@is_choosing_file = true}>"Open a file"</menus.MenuItem>
    <menus.MenuItem on.click={files.open_joint(example_joint(), is_example: true)}>
      "Open the example"
    </menus.MenuItem>
  </menus.Menu>
  if @is_choosing_file {
    <dialog.Dialog aria-label="Open a saved joint" on.close={@is_choosing_file = false}>
      <uploads.DropZone class="empty" on.files={open(value)}>
        <p>"Drop a saved joint here."</p>
        <uploads.FileButton accept=".json" multiple={false} on.files={open(value)}>
          "Choose a file"
        </uploads.FileButton>
      </uploads.DropZone>
    </dialog.Dialog>
  }
}

pub view ExampleNotice() {
  <p class="example">
    "This is an example to practice on. "
    <button class="link" on.click={files.open_joint(Joint())}>"Start your own joint"</button>
  </p>
}
