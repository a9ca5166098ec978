import ../job
import ../rules/cable { End }
import ../words
import ./paint { Swatch }

// A strand by its number, and then by its tube's color and its own.
pub view StrandName(end: End) {
  <span class="strand-name">
    "{words.numbered(job.joint, end)} "
    if job.joint.colors_of(end) is some(pair) {
      <span class="pair">
        <span class="color"><Swatch color={pair.tube}/>{pair.tube.label}</span>
        " / "
        <span class="color"><Swatch color={pair.strand}/>{pair.strand.label}</span>
      </span>
    }
  </span>
}
