import ../job
import ../rules/cable { End }

// A strand coming out of its tube, toward a sleeve.
pub view Lead(end: End, is_right: Bool = false) {
  pair = job.joint.colors_of(end) else return

  <span class="lead" class.right={is_right}>
    <span class="stub ink-{pair.tube.name}" class.ringed={pair.tube.is_ringed}></span>
    <span class="glass ink-{pair.strand.name}" class.ringed={pair.strand.is_ringed}></span>
  </span>
}
