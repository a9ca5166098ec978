// One tray on a narrow screen, where each splice has a row with its strands named below it.
import ../job
import ../rules/cable { End }
import ../rules/splice { Side, Slot }
import ../words
import ./lead { Lead }
import ./tray_diagram { outcome_of }

pub view TrayRows(tray: Int) {
  <ol class="tray-rows" aria-label="The splices of tray {tray}, in rows">
    for slot in job.joint.slots_in(tray) key slot { <SpliceRow slot={slot}/> }
  </ol>
}

view SpliceRow(slot: Slot) {
  splice = job.joint.splices.get(slot) else return
  outcome = outcome_of(slot)

  <li>
    <p>
      <strong class="slot">"Slot {slot.position}"</strong>" "
      <span class="muted">{job.joint.routes[splice.route].name}</span>
    </p>
    <div class="line">
      <Lead end={splice.left}/>
      <span class="sleeve tone-{outcome.tone}" class.joined={splice.is_joined()}>
        {outcome.text}
      </span>
      <Lead end={splice.right} is_right/>
    </div>
    <div class="ends">
      for side in Side.all { <Strand end={splice.end(side)}/> }
    </div>
    for at, move in splice.moves() key at {
      <p class="given-up {move.side.name}">
        "{words.strand(job.joint, move.from)}: {words.obstacle(move.reason)}, moved to #{move.to.number}"
      </p>
    }
  </li>
}

view Strand(end: End) {
  pair = job.joint.colors_of(end) else return

  <p class="strand">
    <strong>{words.numbered(job.joint, end)}</strong>
    <span>"{pair.tube.label} tube"</span>
    <span>"{pair.strand.label} strand"</span>
  </p>
}
