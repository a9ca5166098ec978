// Adds a cable or corrects one, with the order of its colors.
import unicode
import extra/sortable { Sortable }
import ../changes
import ../job
import ../rules/cable { Cable, Centimeters }
import ../rules/color { Color, Standard }
import ../rules/color_code { ColorCode, StrandCount }
import ./form_dialog { FormDialog, name_problem, save_unless_changed }
import ./paint { Swatch }

type TubeSize = Int where 1 <= it <= 24, "Enter from 1 to 24."

pub view CableDialog(id: Int?, on.close) {
  live saved: Cable? = if id is some(known) { job.joint.cables.get(known) } else { none }
  var opened = @saved
  var name: Text = @saved?.name else ""
  var count = StrandCount.of(@saved?.code.count else 48)
  var tube_size = TubeSize.of(@saved?.code.tube_size() else 12)
  var slack: Centimeters? = @saved?.slack else 120
  var tubes = completed(@saved?.code.tubes.colors else [], @saved?.code.strands.colors else [])
  var strands = completed(@saved?.code.strands.colors else [], @saved?.code.tubes.colors else [])
  var problem: Text? = none

  live tube_count = Int(@count else 0).ceil_div(@tube_size else 24)
  live code = code_with(@tubes, @strands)

  fn code_with(tube_colors: [Color], strand_colors: [Color]) -> ColorCode? {
    ColorCode.from(try @count, try @tube_size, tube_colors, strand_colors)
  }

  fn show(cable: Cable) {
    @opened = cable
    (@name, @slack) = (cable.name, cable.slack)
    (@count, @tube_size) = (StrandCount.of(cable.code.count), TubeSize.of(cable.code.tube_size()))
    @tubes = completed(cable.code.tubes.colors, cable.code.strands.colors)
    @strands = completed(cable.code.strands.colors, cable.code.tubes.colors)
  }

  fn save_entered(length: Centimeters) -> Text? {
    entered = @code else return "That makes {@tube_count} tubes, and colors can tell only 24 apart."
    save_cable(id, Cable { name: unicode.trim(@name), code: entered, slack: length })
  }

  fn save() {
    length = @slack else return
    @problem = save_unless_changed(
      copy @opened,
      () => @saved,
      () => save_entered(length),
      newer => show(newer),
    )
    if @problem is none { on.close() }
  }

  <FormDialog
    title={if id is none { "New cable" } else { "Edit the cable" }}
    problem={@problem}
    on.save={save()}
    on.close={on.close()}
  >
    <label>"Name" <input required value={edit @name}/></label>
    <div class="fields">
      <label>"Strands" <input inputmode="numeric" required value={edit @count}/></label>
      <label>
        "Strands per tube" <input inputmode="numeric" required value={edit @tube_size}/>
      </label>
      <label>"Slack, in cm" <input inputmode="numeric" required value={edit @slack}/></label>
    </div>
    <div class="segmented" role="group" aria-label="Color standard">
      for standard in Standard.all {
        colors = standard.colors()
        <button
          type="button"
          aria-pressed={@code is not none and @code == code_with(colors, colors)}
          on.click={(@tubes, @strands) = (colors, colors)}
        >
          {standard.label}
        </button>
      }
    </div>
    <OrderField label="Tube order" used={@tube_count} order={edit @tubes}/>
    <OrderField label="Strand order" used={@tube_size else 0} order={edit @strands}/>
  </FormDialog>
}

fn save_cable(id: Int?, cable: Cable) -> Text? {
  others = job.joint.cables.filter_map((at, other) => if id == at { none } else { other.name })
  if name_problem("cable", cable.name, others) is some(problem) { return problem }
  changes.make("Saved {cable.name}", joint => {
    if id is some(known) { joint.change_cable(known, cable) } else { joint.add_cable(cable) }
  })
}

// These colors, and then all the others, in a standard's order if they begin like one. Two
// standards begin with red, and then the cable's other order tells them apart.
fn completed(first: [Color], other_order: [Color]) -> List<Color> {
  fitting = Standard.all.filter(it => it.colors()[..first.size] == first)
  standard = fitting.first_where(it => it.colors()[..other_order.size] == other_order)
    else (fitting.first() else Standard.tia)
  first + standard.colors().filter(color => not first.has(color))
}

view OrderField(label: Str, used: Int, edit order: List<Color>) {
  var wants_all = false
  live shown: List<Color> = @order[..if @wants_all or used > 12 { 24 } else { 12 }]

  fn reorder(move: sortable.Move<Color>) {
    var colors = @shown
    move.apply(edit colors, color => color)
    @order = colors + @order[colors.size..]
  }

  <div class="order">
    <p><strong>{label}</strong><span class="muted">" Drag to match the cable."</span></p>
    <Sortable
      class="colors"
      items={@shown}
      id={color => color}
      name={color => color.label}
      label={label}
      flow={:across}
      on.move={reorder(value)}
    >
      view row(color) {
        place = (@order.find(color) else return) + 1
        <span class="choice" class.unused={place > used}>
          <Swatch color={color}/>
          if place <= used { "{place}. " }
          {color.label}
        </span>
      }
    </Sortable>
    if used <= 12 {
      words = if @wants_all { "Show fewer colors" } else { "Show all 24 colors" }
      <button
        type="button"
        class="more link"
        aria-label="{words}: {label}"
        on.click={@wants_all = not @wants_all}
      >
        {words}
      </button>
    }
  </div>
}
