// One tray on a narrow screen, where each splice has a row with its strands named below it.
import ../job
import ../rules/cable { End }
import ../rules/splice { Slot }
import ../slot_summary { summary_of }
import ../words
import ./lead { Lead }

pub view TrayRows(tray: Int) {
  <ol class="tray-rows" aria-label="The splices of tray {tray}, in rows">
    for slot in job.joint.slots_in(tray) key slot { <SpliceRow slot={slot}/> }
  </ol>
}

view SpliceRow(slot: Slot) {
  summary = summary_of(slot) else return
  moves = job.joint.splices.get(slot)?.moves() else []
  outcome = summary.in_diagram()

  <li>
    <p>
      <strong class="slot">"Slot {slot.position}"</strong>" "
      <span class="muted">{summary.caption()}</span>
    </p>
    <div class="line">
      <Lead end={summary.left}/>
      <span class="sleeve tone-{outcome.tone} {summary.kind.name}">{outcome.text}</span>
      <Lead end={summary.right} is_right/>
    </div>
    <div class="ends">
      <Strand end={summary.left}/><Strand end={summary.right}/>
    </div>
    for at, move in moves key at {
      <p class="given-up {move.side.name}">
        "{words.strand(job.joint, move.from)}: {words.obstacle(move.reason)}, moved to #{move.to.number}"
      </p>
    }
  </li>
}

view Strand(end: End) {
  pair = job.joint.colors_of(end) else return

  <p class="strand">
    <strong>{words.numbered(job.joint, end)}</strong>
    <span>"{pair.tube.label} tube"</span>
    <span>"{pair.strand.label} strand"</span>
  </p>
}
