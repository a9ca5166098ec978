// Says why an end can't be cut, and offers the strands that could take its place.
import locale
import ../job
import ../rules/cable { End }
import ../rules/splice { Side, Slot }
import ../words
import ../work

pub view SpareCall(slot: Slot, side: Side) {
  splice = job.joint.splices.get(slot) else return
  end = splice.end(side)
  name = words.numbered(job.joint, end)
  spares = job.joint.spares_for(end)
  is_live = job.joint.live_ends.has(end)
  needed = job.joint.settings.least_length + job.joint.settings.cut_length

  <div class="call spare-call {if is_live { "tone-danger" } else { "tone-warning" }}">
    <p role="alert">
      if is_live {
        <strong>"{name} is live. "</strong>"Don't cut it."
      } else {
        <strong>"{name} is too short. "</strong>"Another try needs {needed} cm."
      }
      if spares.is_empty() { " Its cable has no spare left." }
    </p>
    if job.statuses[slot] == :needs_spare {
      marked =
        job.joint.marked_by_move(splice, side).keys().map(it => words.numbered(job.joint, it))
      if not marked.is_empty() {
        <p>"Its light may have come through {locale.list(marked)}, which a move will mark live."</p>
      }
      <SparePicker
        label="Spare for {name}"
        spares={spares}
        on.pick={work.move_to_spare(slot, side, value)}
      />
    }
  </div>
}

view SparePicker(label: Str, spares: [End], on.pick: End) {
  var wanted = 0

  // The wanted spare may be taken meanwhile, by the splice's other end or in another tab.
  chosen = spares.first_where(spare => spare.number == @wanted) else (spares.first() else return)

  <div class="row">
    <select aria-label={label} value={chosen.number} on.change={@wanted = value}>
      for spare in spares key spare {
        pair = job.joint.colors_of(spare) else continue
        <option value={spare.number}>"#{spare.number}: {words.colors(pair)}"</option>
      }
    </select>
    <button class="primary" on.click={on.pick(chosen)}>"Move to #{chosen.number}"</button>
  </div>
}
