// The splice in hand, and what to do about it.
import ../job
import ../light_test
import ../rules/budget { budget_of }
import ../rules/guide { blocked_sides }
import ../rules/splice { Slot }
import ../slot_summary { summary_of }
import ../words
import ../work
import ./allowance { Allowance }
import ./bench { Bench }
import ./end_panel { Ends }
import ./loss_form { LossForm }
import ./opening { Opening }
import ./spare_call { SpareCall }
import ./status_badge { StatusBadge }

pub view SpliceCard(slot: Slot) {
  summary = summary_of(slot) else return

  <section id="splice" tabindex="-1" class="splice-card card stack">
    <header class="row">
      <hgroup>
        <h2>"Tray {slot.tray}, slot {slot.position}"</h2>
        <p>{summary.caption()}</p>
      </hgroup>
      <StatusBadge summary={summary}/>
    </header>
    if summary.kind == :existing {
      <ExistingAdvice slot={slot}/>
    } else {
      <PlannedWork slot={slot}/>
    }
  </section>
}

view PlannedWork(slot: Slot) {
  splice = job.joint.splices.get(slot) else return
  status = job.statuses[slot]

  if status == :open_first {
    <Opening slot={slot} splice={splice}/>
  } else {
    <Bench slot={slot} splice={splice}/>
    <Ends slot={slot} left={splice.left} right={splice.right}/>
  }
  if splice.is_joined() and not status.is_finished { <RedoCall slot={slot}/> }
  if status is :needs_spare | :no_spare {
    for side in blocked_sides(job.joint, splice) { <SpareCall slot={slot} side={side}/> }
  }
  if status == :in_service { <InService/> }
  if status is :to_splice | :redo {
    <NextTry
      slot={slot}
      label={if status == :redo { "Loss after the redo" } else { "Measured loss" }}
    />
  }
  <Allowance slot={slot}/>
  if status.is_finished or (status == :no_spare and not splice.is_joined()) { <GoOn/> }
  if splice.is_begun() { <History slot={slot}/> }
}

// An existing splice that's been chosen in its tray. It's opened from a splice that waits for it.
view ExistingAdvice(slot: Slot) {
  splice = job.joint.existing.get(slot) else return

  <Ends slot={slot} left={splice.left} right={splice.right}/>
  if job.joint.is_existing_in_service(slot) {
    <InService/>
  } else {
    <p>
      "Leave it as it is. If a planned splice needs it opened, the guide says so in that one's turn."
    </p>
  }
  <GoOn/>
}

view GoOn() {
  <button class="primary" on.click={work.move_on()}>"Go on with the work"</button>
}

view InService() {
  <div class="call tone-danger">
    <p><strong>"Don't touch. "</strong>"This splice is carrying customers' light."</p>
  </div>
}

// Every cut is offered here, so that none on a lit ring comes before its test for light.
view NextTry(slot: Slot, label: Str) {
  if light_test.needed_for(slot) is some(end) {
    <div class="call light-test tone-warning">
      <p role="alert">
        <strong>"Test both strands for light. "</strong>
        "{words.strand(job.joint, end)} is live on this route. If either has light, don't cut it, and press It's live."
      </p>
      <button class="primary" on.click={work.report_dark(slot)}>"Both are dark"</button>
    </div>
  } else {
    <LossForm id="loss" label={label} verb="Record" on.enter={work.record(slot, value)}/>
  }
}

view RedoCall(slot: Slot) {
  if not job.joint.splices.has(slot) { return }

  budget = budget_of(job.joint, slot)
  verb = if budget.waiting() > 0 { "is heading for" } else { "loses" }

  <div class="call tone-danger" role="alert">
    <p>
      <strong>"This splice needs a redo. "</strong>
      "Its route {verb} {words.decibels(budget.forecast())}, and is allowed {words.decibels(budget.allowance)}."
    </p>
    <button on.click={work.keep(slot)}>"Keep it anyway"</button>
  </div>
}

view History(slot: Slot) {
  splice = job.joint.splices.get(slot) else return

  <ol class="history" aria-label="History">
    for at, entry in splice.log key at { <li>{words.event(job.joint, entry)}</li> }
  </ol>
  <div key={splice.log.size}>
    if splice.is_joined() {
      <details>
        <summary>"Correct the reading, without cutting"</summary>
        <LossForm
          id="correction"
          label="Corrected loss"
          verb="Correct"
          on.enter={work.correct(slot, value)}
        />
      </details>
    }
    if job.statuses[slot].is_finished and job.joint.can_cut(slot) {
      <details>
        <summary>"Splice it again"</summary>
        <NextTry slot={slot} label="Loss after the redo"/>
      </details>
    }
  </div>
}
