// Names one end of the splice in hand.
import icons { Icon }
import locale
import ../job
import ../rules/cable { End }
import ../rules/color { Color }
import ../rules/splice { Side, Splice }
import ../words

pub view EndPanel(splice: Splice, side: Side) {
  end = splice.end(side)
  pair = job.joint.colors_of(end) else return

  <div class="end-panel {side.name}">
    <h3>{words.numbered(job.joint, end)}</h3>
    <div class="tiles">
      <Tile color={pair.tube} noun="tube"/>
      <Tile color={pair.strand} noun="strand"/>
    </div>
    <p class="length" class.danger={job.joint.is_short(end)}>
      "{job.joint.length_of(end)} cm left"
    </p>
    <LiveWarning end={end}/>
  </div>
}

view Tile(color: Color, noun: Str) {
  <p class="tile ink-{color.name}" class.ringed={color.is_ringed}>
    <strong>{color.label}</strong>" {noun}"
  </p>
}

view LiveWarning(end: End) {
  names = job.joint.live_colors_beside(end).map(color => color.label.lower_ascii())

  if names.is_empty() { return }

  <p class="live-warning">
    <Icon name={icons.zap}/><span>"Live in this tube: {locale.list(names)}"</span>
  </p>
}
