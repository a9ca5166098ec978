// Leads the technician through the splices, one at a time.
import icons { Icon }
import ../job
import ../rules/budget { budget_of }
import ../screens
import ./not_ready { NotReady }
import ./splice_card { SpliceCard }
import ./tray_panel { TrayPanel }

pub view SpliceScreen() {
  <div class="workbench">
    match job.current {
      // Each planned splice gets a fresh card, so that nothing that's been typed passes to the
      // next.
      some(slot) => <SpliceCard
        slot={slot}
        key={if job.joint.splices.has(slot) { slot } else { none }}
      />
      none if job.joint.splices.is_empty() => <NotReady/>
      none => <Finished/>
    }
    <TrayPanel/>
  </div>
}

view Finished() {
  live unmade = job.joint.splices.count((_, splice) => not splice.is_joined())
  live over = job.joint.splices.count(
    (slot, splice) => splice.is_joined() and budget_of(job.joint, slot).is_over()
  )
  live is_clean = @unmade == 0 and @over == 0

  <section id="splice" tabindex="-1" class="finished card stack" class.clean={@is_clean}>
    <Icon name={if @is_clean { icons.circle_check } else { icons.triangle_alert }}/>
    <h2>
      if @unmade == 0 { "Every splice is made" } else { "That's all that can be spliced" }
    </h2>
    if @unmade > 0 {
      <p>"{@unmade.with_noun("splice has", "splices have")} no spare to move to."</p>
    }
    if @over > 0 {
      <p>"{@over.with_noun("splice is", "splices are")} over a route's allowance."</p>
    }
    if @is_clean {
      <p>"Every route is within its allowance. Close the trays, and seal the joint."</p>
    }
    <button class="primary" on.click={screens.show(:diagram)}>"See the diagram"</button>
  </section>
}
