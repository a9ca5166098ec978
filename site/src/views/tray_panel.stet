// The open tray, with a row for each of its splices.
import widgets/tabs
import ../job
import ../rules/splice { Slot }
import ../slot_summary { summary_of }
import ../work
import ./lead { Lead }

pub view TrayPanel() {
  trays = job.joint.trays()
  open = job.current?.tray else (trays.last() else return)
  finished = count_finished(job.statuses.keys())

  <aside class="card stack" aria-label="Trays">
    <label>
      <span class="overall">
        "{finished} of {job.statuses.size.with_noun("splice", "splices")} finished"
      </span>
      <progress value={finished} max={job.statuses.size}></progress>
    </label>
    <tabs.Tabs
      id="trays"
      aria-label="Trays"
      items={trays}
      selected={open}
      on.select={open_tray(value)}
    >
      view label(tray) {
        slots = planned_in(tray)
        "Tray {tray} "
        if not slots.is_empty() { <small>"{count_finished(slots)}/{slots.size}"</small> }
      }
    </tabs.Tabs>
    <tabs.Panel id="trays" class="tray">
      for slot in job.joint.slots_in(open) key slot { <SlotRow slot={slot}/> }
    </tabs.Panel>
  </aside>
}

fn count_finished(slots: [Slot]) -> Int { slots.count(slot => job.statuses[slot].is_finished) }

fn planned_in(tray: Int) -> List<Slot> {
  job.joint.slots_in(tray).filter(slot => job.joint.splices.has(slot))
}

fn open_tray(tray: Int) {
  slots = planned_in(tray)
  first = slots.first() else job.joint.slots_in(tray)[0]
  work.hold(slots.first_where(slot => not job.statuses[slot].is_finished) else first)
}

view SlotRow(slot: Slot) {
  summary = summary_of(slot) else return

  <button
    class="slot plain tone-{summary.tone}"
    aria-label="Slot {slot.position}: {summary.label}"
    aria-current={if job.current == slot { "step" }}
    on.click={
      work.hold(slot)
      Window.scroll_into_view("splice")
    }
  >
    <span class="position">"{slot.position}"</span>
    <Lead end={summary.left}/>
    <span class="sleeve {summary.kind.name}">{summary.in_tray()}</span>
    <Lead end={summary.right} is_right/>
  </button>
}
