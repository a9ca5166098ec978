// Converts a strand's number to its colors in every cable, or any cable's colors to the number.
import ../job
import ../rules/cable { Cable, End }
import ../rules/color { Color }
import ../rules/color_code { Pair }
import ../words
import ./cross_section { CrossSection }

var number: Int? = 1

pub view FindScreen() {
  <div class="stack">
    <header class="row">
      <label>"Strand number" <input inputmode="numeric" value={edit @number}/></label>
      <p class="lede">
        "Type a number to see its colors in each cable, or choose the colors in your hand to see their number."
      </p>
    </header>
    <div class="faces">
      for id, cable in job.joint.cables { <Finding id={id} cable={cable}/> }
    </div>
  </div>
}

view Finding(id: Int, cable: Cable) {
  live code = cable.code
  live pair = @code.pair_of(@number else 0)
  live in_tube = if @pair is none {
    0
  } else {
    @code.numbers_in(@code.tube_of(@number else 1)).size
  }

  // A last tube that's partly filled may lack the strand, but every tube has the first.
  fn choose(tube: Color?, strand: Color?) {
    first = Pair { tube: tube else return, strand: @code.strands.colors[0] }
    @number = @code.number_of(Pair { ..first, strand: strand else first.strand })
    if @number is none { @number = @code.number_of(first) }
  }

  <section class="card stack">
    <h2>{cable.name}</h2>
    <CrossSection code={@code} found={@number}/>
    <div class="fields">
      <ColorField
        noun="Tube"
        cable={cable.name}
        colors={@code.tubes.colors}
        chosen={@pair?.tube}
        on.choose={choose(value, @pair?.strand)}
      />
      <ColorField
        noun="Strand"
        cable={cable.name}
        colors={@code.strands.colors[..@in_tube]}
        chosen={@pair?.strand}
        on.choose={choose(@pair?.tube, value)}
      />
    </div>
    if @number is some(number) { <Verdict end={End { cable: id, number }}/> }
  </section>
}

view ColorField(noun: Str, cable: Str, colors: [Color], chosen: Color?, on.choose: Color?) {
  <label>
    {noun}
    <select aria-label="{noun} in {cable}" value={chosen} on.change={on.choose(value)}>
      for color in colors { <option value={color.name}>{color.label}</option> }
    </select>
  </label>
}

view Verdict(end: End) {
  if job.joint.carries_light(end) {
    <p class="verdict danger"><strong>"Live. Don't cut it."</strong></p>
    return
  }

  <p class="verdict">
    match job.joint.why_unusable(end) {
      none => "Spare."
      some(:is_taken(_, slot)) => "Belongs to {words.place(slot)}."
      some(:in_existing(_, slot)) => "Belongs to the existing splice in {words.place(slot)}."
      some(reason) => "{words.refusal(job.joint, reason)}"
    }
  </p>
}
