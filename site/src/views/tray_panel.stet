// The open tray, with a row for each of its splices.
import widgets/tabs
import ../job
import ../rules/splice { Slot }
import ../words
import ./lead { Lead }

pub view TrayPanel() {
  trays = job.joint.trays()
  open = job.current?.tray else (trays.last() else return)
  finished = count_finished(job.statuses.keys())

  <aside class="card stack" aria-label="Trays">
    <label>
      <span class="overall">
        "{finished} of {job.statuses.size.with_noun("splice", "splices")} finished"
      </span>
      <progress value={finished} max={job.statuses.size}></progress>
    </label>
    <tabs.Tabs
      id="trays"
      aria-label="Trays"
      items={trays}
      selected={open}
      on.select={open_tray(value)}
    >
      view label(tray) {
        slots = job.joint.slots_in(tray)
        "Tray {tray} " <small>"{count_finished(slots)}/{slots.size}"</small>
      }
    </tabs.Tabs>
    <tabs.Panel id="trays" class="tray">
      for slot in job.joint.slots_in(open) key slot { <SlotRow slot={slot}/> }
    </tabs.Panel>
  </aside>
}

fn count_finished(slots: [Slot]) -> Int { slots.count(slot => job.statuses[slot].is_finished) }

fn open_tray(tray: Int) {
  slots = job.joint.slots_in(tray)
  job.hold(slots.first_where(slot => not job.statuses[slot].is_finished) else slots[0])
}

view SlotRow(slot: Slot) {
  splice = job.joint.splices.get(slot) else return
  status = job.statuses[slot]

  <button
    class="slot plain tone-{words.tone(status)}"
    aria-label="Slot {slot.position}: {status.label}"
    aria-current={if job.current == slot { "step" }}
    on.click={
      job.hold(slot)
      Window.scroll_into_view("splice")
    }
  >
    <span class="position">"{slot.position}"</span>
    <Lead end={splice.left}/>
    <span class="sleeve" class.joined={splice.is_joined()}>
      if status is :done | :kept and splice.loss is some(loss) {
        {words.figure(loss)}
      } else {
        {status.label}
      }
    </span>
    <Lead end={splice.right} is_right/>
  </button>
}
