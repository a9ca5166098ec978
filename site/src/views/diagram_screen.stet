// The joint as it was built, to print or to send to the office.
import icons { Icon }
import extra/zoomable { Zoomable }
import ../diagram_layout { lines_in, lines_to_a_piece, pieces_of }
import ../files
import ../job
import ../rules/ranges
import ../words
import ./route_list { RouteList }
import ./tray_diagram { TrayDiagram }
import ./tray_rows { TrayRows }

const narrow_screen = "(width < 56rem)"

pub view DiagramScreen() {
  var is_narrow = Window.matches_media(narrow_screen)

  task follow_the_width {
    loop {
      await Window.wait_for(["resize"])
      @is_narrow = Window.matches_media(narrow_screen)
    }
  }

  <div class="diagram stack">
    <header class="row">
      <p class="lede">"The joint as it stands, with every change to the plan."</p>
      <button on.click={files.download_sheet()}><Icon name={icons.download}/>"Download CSV"</button>
      <button class="primary" on.click={Window.print()}><Icon name={icons.printer}/>"Print"</button>
    </header>
    <Totals/>
    for tray in job.joint.trays() { <Tray tray={tray} is_narrow={@is_narrow}/> }
    <Moves/>
    <Openings/>
    <div class="columns">
      <section class="card stack"><h2>"Routes"</h2><RouteList/></section>
      <LiveStrands/>
    </div>
  </div>
}

// A browser can't split a drawing between sheets. So a tall tray is printed in pieces, each with
// its own heading and tubes.
view Tray(tray: Int, is_narrow: Bool) {
  live lines = lines_in(job.joint, tray)
  live is_tall = @lines.size > lines_to_a_piece

  <section class="card stack" class.tall={@is_tall}>
    <h2>"Tray {tray}"</h2>
    <Zoomable class="drawing" label="Tray {tray}">
      if is_narrow { <TrayRows tray={tray}/> }
      // Paper gets a short tray's drawing, whatever the screen's width.
      if not (is_narrow and @is_tall) {
        <TrayDiagram label="The splices of tray {tray}" lines={@lines}/>
      }
    </Zoomable>
  </section>
  if @is_tall {
    for at, piece in pieces_of(job.joint, tray) key at {
      <section class="piece card stack">
        <h2>"Tray {tray}"</h2>
        <TrayDiagram label="Part {at + 1} of tray {tray}" lines={piece}/>
      </section>
    }
  }
}

view Totals() {
  live splices = job.joint.splices.values()
  live losses = @splices.filter_map(splice => splice.loss)

  <dl class="totals card">
    <div><dt>"Spliced"</dt><dd>"{@losses.size} of {@splices.size}"</dd></div>
    <div>
      <dt>"Worst loss"</dt>
      <dd>{@losses.max().map(loss => words.decibels(loss)) else "None yet"}</dd>
    </div>
    <div><dt>"Redos"</dt><dd>"{@splices.sum(splice => max(0, splice.tries() - 1))}"</dd></div>
    <div><dt>"Moves to spares"</dt><dd>"{@splices.sum(splice => splice.moves().size)}"</dd></div>
  </dl>
}

view Moves() {
  if job.joint.splices.all((_, splice) => splice.moves().is_empty()) { return }

  <section class="moves card stack">
    <hgroup>
      <h2>"Moved to spares"</h2>
      <p>"The far end of each cable has to be moved to the same strand."</p>
    </hgroup>
    <ul>
      for slot in job.joint.slots() key slot {
        for at, move in job.joint.splices[slot].moves() key at {
          <li>
            "In {words.place(slot)}, {words.strand(job.joint, move.from)} was {words.obstacle(move.reason)}, and was replaced by "
            <strong>{words.strand(job.joint, move.to)}</strong>"."
          </li>
        }
      }
    </ul>
  </section>
}

view Openings() {
  if job.joint.opened.is_empty() { return }

  <section class="openings card stack">
    <h2>"Opened splices"</h2>
    <ul>
      for at, record in job.joint.opened key at {
        <li>
          "In {words.place(record.slot)}, {words.strand(job.joint, record.splice.left)} was joined to {words.strand(job.joint, record.splice.right)}."
        </li>
      }
    </ul>
  </section>
}

view LiveStrands() {
  <section class="live-strands card stack">
    <h2>"Live strands"</h2>
    <ul class="list">
      for id, cable in job.joint.cables {
        numbers = job.joint.numbers_carrying_light(id)
        <li>
          "{cable.name}: {if numbers.is_empty() { "none marked" } else { ranges.write(numbers) }}"
        </li>
      }
    </ul>
  </section>
}
