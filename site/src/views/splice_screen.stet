// Leads the technician through the splices, one at a time.
import ../job
import ../rules/guide { next_slot }
import ../rules/splice { Side, Slot }
import ./bench { Bench }
import ./end_panel { EndPanel }

pub view SpliceScreen() {
  if next_slot(job.joint, Slot { tray: 1, position: 1 }) is some(slot) { <SpliceCard slot={slot}/> }
}

view SpliceCard(slot: Slot) {
  splice = job.joint.splices.get(slot) else return

  <section class="card stack">
    <header class="row">
      <h2>"Tray {slot.tray}, slot {slot.position}"</h2>
      <p class="end muted">{job.joint.routes[splice.route].name}</p>
    </header>
    <Bench splice={splice}/>
    <div class="ends">
      for side in Side.all { <EndPanel splice={splice} side={side}/> }
    </div>
  </section>
}
