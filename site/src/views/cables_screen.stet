// The cables, with a map of each one's strands on which the live ones are marked.
import ../job
import ../rules/cable { Cable, End }
import ../rules/ranges
import ./strand_map { Legend, StrandMap }

pub view CablesScreen() {
  <div class="stack">
    <header class="row">
      <p class="lede">
        "Press each strand that's carrying customers. The guide never offers a live strand for cutting, or as a spare."
      </p>
      <Legend/>
    </header>
    for id, cable in job.joint.cables { <CableCard id={id} cable={cable}/> }
  </div>
}

view CableCard(id: Int, cable: Cable) {
  live tubes = cable.code.tubes.colors.size.with_noun("tube", "tubes")
  live lit = job.joint.live_ends.keys().filter(end => end.cable == id).map(end => end.number)

  <section class="cable card stack" aria-label={cable.name}>
    <header class="row">
      <hgroup>
        <h2>{cable.name}</h2>
        <p>
          "{cable.code.count.with_noun("strand", "strands")} in {@tubes} of {cable.code.tube_size()}, with {cable.slack} cm of slack"
        </p>
      </hgroup>
    </header>
    <StrandMap id={id} code={cable.code}/>
    <footer class="row">
      <p class="lit" class.danger={not @lit.is_empty()}>
        if @lit.is_empty() { "None marked live" } else { "Live: {ranges.write(@lit)}" }
      </p>
      <RangeForm id={id} cable={cable}/>
    </footer>
  </section>
}

view RangeForm(id: Int, cable: Cable) {
  var typed = ""
  var is_wrong = false

  fn take_ends() -> List<End>? {
    numbers = ranges.parse(@typed, cable.code.count)
    @is_wrong = numbers is none
    if not @is_wrong { @typed = "" }
    (try numbers).map(number => End { cable: id, number })
  }

  <form class="by-number" on.submit={strand_map.mark_live(take_ends() else return)}>
    <input aria-label="Strand numbers in {cable.name}" placeholder="1-4, 9" value={edit @typed}/>
    <button aria-label="Mark live in {cable.name}">"Mark live"</button>
    <button
      type="button"
      aria-label="Mark dark in {cable.name}"
      on.click={strand_map.mark_dark(take_ends() else return)}
    >
      "Mark dark"
    </button>
    if @is_wrong {
      <p class="danger" role="alert">
        "Nothing was marked. Use numbers from 1 to {cable.code.count}, with commas and dashes."
      </p>
    }
  </form>
}
