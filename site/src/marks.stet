// Marking strands live, and dark again, on Cables.
import ./changes
import ./job
import ./questions
import ./rules/cable { End }
import ./words

pub fn mark_live(ends: [End]) {
  changes.make_or_warn("Marked {name_of(ends)} live", joint => {
    for end in ends { joint.mark_live(end) }
  })
}

pub action mark_dark(ends: List<End>) {
  skip if running

  marked = job.joint.with_partners(ends).keys().filter(end => job.joint.live_ends.has(end))
  if marked.is_empty() or not await questions.confirm_dark(marked) { return }
  changes.make_or_warn("Marked {name_of(marked)} dark", it => it.mark_dark(marked))
}

fn name_of(ends: [End]) -> Text {
  all = job.joint.with_partners(ends).keys()
  if all is [only] { words.numbered(job.joint, only) } else { "{all.size} strands" }
}
