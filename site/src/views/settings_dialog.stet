// The joint's name, and the figures that depend on its closure and the technician's tools.
import unicode
import ../changes
import ../job
import ../rules/cable { Centimeters }
import ../rules/joint { Settings }
import ../rules/splice { TraySize }
import ../typed_loss { loss_in, what_is_accepted }
import ../words { figure }
import ./form_dialog { FormDialog, save_unless_changed }

pub view SettingsDialog(on.close) {
  var opened = job.joint.settings
  var name = job.joint.settings.name
  var tray_size: TraySize? = job.joint.settings.tray_size
  var usual_loss = figure(job.joint.settings.usual_loss)
  var cut_length: Centimeters? = job.joint.settings.cut_length
  var least_length: Centimeters? = job.joint.settings.least_length
  var problem: Text? = none

  fn entered() -> Settings? {
    Settings {
      name: unicode.trim(@name),
      tray_size: try @tray_size,
      usual_loss: try loss_in(@usual_loss),
      cut_length: try @cut_length,
      least_length: try @least_length,
    }
  }

  fn show(settings: Settings) {
    @opened = settings
    (@name, @tray_size) = (settings.name, settings.tray_size)
    @usual_loss = figure(settings.usual_loss)
    (@cut_length, @least_length) = (settings.cut_length, settings.least_length)
  }

  fn save() {
    if loss_in(@usual_loss) is none { @problem = what_is_accepted }
    settings = entered() else return
    @problem = save_unless_changed(
      some(@opened),
      () => job.joint.settings,
      () => changes.make("Saved the settings", it => it.change_settings(settings)),
      newer => show(newer),
    )
    if @problem is none { on.close() }
  }

  <FormDialog title="This joint" problem={@problem} on.save={save()} on.close={on.close()}>
    <label>"Name" <input value={edit @name}/></label>
    <div class="fields">
      <label>
        "Splices per tray" <input inputmode="numeric" required value={edit @tray_size}/>
      </label>
      <label>
        "Usual loss, in dB"
        <input
          aria-label="Usual loss, in dB"
          inputmode="decimal"
          required
          value={edit @usual_loss}
        />
        <small>"Set aside for each splice that's still to make."</small>
      </label>
    </div>
    <div class="fields">
      <label>
        "Each try takes, in cm"
        <input
          aria-label="Each try takes, in cm"
          inputmode="numeric"
          required
          value={edit @cut_length}
        />
        <small>"Lost to stripping and cleaving."</small>
      </label>
      <label>
        "Least length, in cm"
        <input
          aria-label="Least length, in cm"
          inputmode="numeric"
          required
          value={edit @least_length}
        />
        <small>"Needed to reach the splicer and coil in the tray."</small>
      </label>
    </div>
  </FormDialog>
}
