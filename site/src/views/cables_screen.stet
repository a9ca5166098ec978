// The cables, with a map of each one's strands on which the live ones are marked.
import icons { Icon }
import ../changes
import ../job
import ../marks
import ../rules/cable { Cable, End }
import ../rules/ranges
import ./cable_dialog { CableDialog }
import ./cross_section { CrossSection }
import ./strand_map { Legend, StrandMap }

pub view CablesScreen() {
  var is_adding = false

  <div class="stack">
    <header class="row">
      <p class="lede">
        "Press each strand that's carrying customers. The guide never offers a live strand for cutting, or as a spare."
      </p>
      <Legend/>
      <button class="primary" on.click={@is_adding = true}>
        <Icon name={icons.plus}/>"Add a cable"
      </button>
    </header>
    if @is_adding { <CableDialog id={none} on.close={@is_adding = false}/> }
    if job.joint.cables.is_empty() {
      <p class="empty">"Begin by adding each cable that comes into the joint."</p>
    }
    for id, cable in job.joint.cables { <CableCard id={id} cable={cable}/> }
  </div>
}

view CableCard(id: Int, cable: Cable) {
  var is_editing = false
  live tubes = cable.code.tubes.colors.size.with_noun("tube", "tubes")
  live marked = job.joint.marked_numbers(id)

  <section class="cable card stack" aria-label={cable.name}>
    <header class="row">
      <hgroup>
        <h2>{cable.name}</h2>
        <p>
          "{cable.code.count.with_noun("strand", "strands")} in {@tubes} of {cable.code.tube_size()}, with {cable.slack} cm of slack"
        </p>
      </hgroup>
      <button aria-label="Edit {cable.name}" on.click={@is_editing = true}>"Edit"</button>
      <button
        class="ghost icon"
        aria-label="Remove {cable.name}"
        on.click={changes.make_or_warn("Removed {cable.name}", it => it.remove_cable(id))}
      >
        <Icon name={icons.trash_2}/>
      </button>
    </header>
    if @is_editing { <CableDialog id={id} on.close={@is_editing = false}/> }
    <div class="contents">
      <StrandMap id={id} code={cable.code}/>
      <div class="face"><CrossSection code={cable.code}/></div>
    </div>
    <footer class="row">
      <p class="marked" class.danger={not @marked.is_empty()}>
        if @marked.is_empty() { "None marked live" } else { "Live: {ranges.write(@marked)}" }
      </p>
      <RangeForm id={id} cable={cable}/>
    </footer>
  </section>
}

view RangeForm(id: Int, cable: Cable) {
  var typed = ""
  var is_wrong = false

  fn take_ends() -> List<End>? {
    numbers = ranges.parse(@typed, cable.code.count)
    @is_wrong = numbers is none
    if not @is_wrong { @typed = "" }
    (try numbers).map(number => End { cable: id, number })
  }

  <form class="by-number" on.submit={marks.mark_live(take_ends() else return)}>
    <input aria-label="Strand numbers in {cable.name}" placeholder="1-4, 9" value={edit @typed}/>
    <button aria-label="Mark live in {cable.name}">"Mark live"</button>
    <button
      type="button"
      aria-label="Mark dark in {cable.name}"
      on.click={marks.mark_dark(take_ends() else return)}
    >
      "Mark dark"
    </button>
    if @is_wrong {
      <p class="danger" role="alert">
        "Nothing was marked. Use numbers from 1 to {cable.code.count}, with commas and dashes."
      </p>
    }
  </form>
}
