// The splice in hand, and what to do about it.
import ../job
import ../rules/budget { budget_of }
import ../rules/splice { Side, Slot }
import ../words
import ./allowance { Allowance }
import ./bench { Bench }
import ./end_panel { EndPanel }
import ./loss_form { LossForm }
import ../rules/route { Loss }

pub view SpliceCard(slot: Slot) {
  splice = job.joint.splices.get(slot) else return
  status = job.statuses[slot]

  <section id="splice" class="splice-card card stack">
    <header class="row">
      <h2>"Tray {slot.tray}, slot {slot.position}"</h2>
      <span class="badge {words.tone(status)}">{status.label}</span>
      <p class="end muted">{job.joint.routes[splice.route].name}</p>
    </header>
    <Bench splice={splice}/>
    <div class="ends">
      for side in Side.all { <EndPanel splice={splice} side={side}/> }
    </div>
    if splice.is_joined() and not status.is_finished { <RedoCall slot={slot}/> }
    if status is :to_splice | :redo {
      <LossForm
        id="loss"
        label={if status == :redo { "Loss after the redo" } else { "Measured loss" }}
        verb="Record"
        on.enter={record(slot, value)}
      />
    }
    <Allowance slot={slot}/>
    if status.is_finished {
      <button class="primary" on.click={job.move_on()}>"Go on with the work"</button>
    }
    if splice.is_begun() { <History slot={slot}/> }
  </section>
}

view RedoCall(slot: Slot) {
  if not job.joint.splices.has(slot) { return }

  budget = budget_of(job.joint, slot)
  verb = if budget.waiting() > 0 { "is heading for" } else { "loses" }

  <div class="call tone-danger" role="alert">
    <p>
      <strong>"This splice needs a redo. "</strong>
      "Its route {verb} {words.decibels(budget.forecast())}, and is allowed {words.decibels(budget.allowance)}."
    </p>
    <button on.click={keep(slot)}>"Keep it anyway"</button>
  </div>
}

view History(slot: Slot) {
  splice = job.joint.splices.get(slot) else return

  <ol class="history" aria-label="History">
    for at, entry in splice.log key at { <li>{words.event(job.joint, entry)}</li> }
  </ol>
  <div key={splice.log.size}>
    if splice.is_joined() {
      <details>
        <summary>"Correct the reading, without cutting"</summary>
        <LossForm
          id="correction"
          label="Corrected loss"
          verb="Correct"
          on.enter={correct(slot, value)}
        />
      </details>
    }
    if job.statuses[slot].is_finished and job.joint.can_cut(slot) {
      <details>
        <summary>"Splice it again"</summary>
        <LossForm
          id="loss"
          label="Loss after the redo"
          verb="Record"
          on.enter={record(slot, value)}
        />
      </details>
    }
  </div>
}

fn correct(slot: Slot, loss: Loss) {
  summary = "Corrected {words.place(slot)} to {words.decibels(loss)}"
  job.work_on(slot, summary, it => it.correct(slot, loss))
  turn_to_card()
}

fn record(slot: Slot, loss: Loss) {
  job.work_on(
    slot,
    "Recorded {words.decibels(loss)} in {words.place(slot)}",
    it => it.fuse(slot, loss),
  )
  turn_to_card()
}

fn keep(slot: Slot) {
  job.work_on(slot, "Kept {words.place(slot)} as it is", it => it.keep(slot))
  turn_to_card()
}

// On a phone, focusing the field would put the keyboard over the next strands' colors.
fn turn_to_card() {
  if Window.matches_media("(pointer: coarse)") {
    Window.scroll_to("splice")
  } else {
    Window.focus("loss")
  }
}
