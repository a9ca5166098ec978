// The It broke form. The page draws it, and not the splice's card, which goes when another tab
// moves the guide on.
import ../job
import ../other_tabs
import ../rules/cable { Centimeters }
import ../rules/splice { Side, Slot, Splice }
import ../words
import ../work
import ./form_dialog { FormDialog }

// The strand that was chosen, with its splice as it was then.
data Choice { serial: Int, slot: Slot, splice: Splice, side: Side, name: Text }

var chosen: Choice? = none

pub fn report_break(slot: Slot, side: Side) {
  splice = job.joint.splices[slot]
  name = words.numbered(job.joint, splice.end(side))
  @chosen = Choice { serial: job.serial, slot, splice, side, name }
}

pub view BreakDialog() {
  if @chosen is some(choice) { <BreakForm choice={choice} on.close={@chosen = none}/> }
}

const changed_elsewhere = "Another tab has changed the splice since you opened this, so the break can't be recorded. Cancel, and check the splice."

view BreakForm(choice: Choice, on.close) {
  var length: Centimeters? = none
  live is_unchanged =
    job.serial == choice.serial and job.joint.splices.get(choice.slot) == choice.splice

  fn enter() {
    other_tabs.catch_up()
    if not @is_unchanged { return }
    work.snap(choice.slot, choice.side, @length else return)
    on.close()
  }

  <FormDialog
    title="{choice.name} broke"
    verb="Record the break"
    problem={if @is_unchanged { none } else { changed_elsewhere }}
    on.save={enter()}
    on.close={on.close()}
  >
    <label>
      "Length left, in cm"
      <input
        type="number"
        min="0"
        max={if @is_unchanged { job.joint.length_of(choice.splice.end(choice.side)) }}
        required
        value={edit @length}
      />
    </label>
  </FormDialog>
}
