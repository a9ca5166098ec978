// Leads through opening the existing splice that a planned one waits for.
import ../job
import ../light_test
import ../rules/splice { Side, Slot, Splice }
import ../words
import ../work
import ./end_panel { EndPanel, Ends }

pub view Opening(slot: Slot, splice: Splice) {
  held = job.joint.awaited_by(splice) else return
  existing = job.joint.existing[held]
  is_answered = light_test.is_answered(held)

  <div class="opening">
    <h3>"It waits for the existing splice in {words.place(held)}"</h3>
    <Ends slot={slot} left={existing.left} right={existing.right}/>
    // The test stays in its place once it's answered, so that a double tap can't press both
    // buttons.
    <div class="call light-test tone-warning">
      <p role="alert">
        <strong>"Test both strands for light. "</strong>
        "If either has light, leave the splice alone, and press It's live."
      </p>
      <button class="primary" disabled={is_answered} on.click={work.report_dark(held)}>
        "Both are dark"
      </button>
    </div>
    if is_answered {
      <div class="call cut tone-warning">
        <p role="alert">
          <strong>"Cut the splice in {words.place(held)}. "</strong>"Then take it out of its slot."
        </p>
        <button class="primary" on.click={work.open_existing(slot, held)}>"Opened"</button>
      </div>
    }
  </div>
  <p class="afterward">
    "Afterward, this slot joins {words.numbered(job.joint, splice.left)} to {words.numbered(job.joint, splice.right)}."
  </p>
  <div class="ends">
    for side in Side.all if not existing.has_end(splice.end(side)) {
      <EndPanel slot={slot} end={splice.end(side)} side={side}/>
    }
  </div>
}
