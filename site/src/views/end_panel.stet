// Names the ends of the splice in hand.
import icons { Icon }
import locale
import ../job
import ../rules/cable { End }
import ../rules/color { Color }
import ../rules/splice { Side, Slot }
import ../words
import ../work
import ./break_dialog { report_break }

pub view Ends(slot: Slot, left: End, right: End) {
  <div class="ends">
    <EndPanel slot={slot} end={left} side={:left}/>
    <EndPanel slot={slot} end={right} side={:right}/>
  </div>
}

pub view EndPanel(slot: Slot, end: End, side: Side) {
  pair = job.joint.colors_of(end) else return

  <div class="end-panel {side.name}">
    <h3>{words.numbered(job.joint, end)}</h3>
    <div class="tiles">
      <Tile color={pair.tube} noun="tube"/>
      <Tile color={pair.strand} noun="strand"/>
    </div>
    <div class="reports">
      <p class="length" class.danger={job.joint.is_short(end)}>
        "{job.joint.length_of(end)} cm left"
      </p>
      if not job.joint.carries_light(end) {
        name = words.numbered(job.joint, end)
        if job.joint.existing_slot_of(end) is none {
          <button class="small" aria-label="It broke: {name}" on.click={report_break(slot, side)}>
            "It broke"
          </button>
        }
        <button class="small" aria-label="It's live: {name}" on.click={work.mark_live(slot, end)}>
          "It's live"
        </button>
      }
    </div>
    <LiveWarning end={end}/>
  </div>
}

view Tile(color: Color, noun: Str) {
  <p class="tile ink-{color.name}" class.ringed={color.is_ringed}>
    <strong>{color.label}</strong>" {noun}"
  </p>
}

view LiveWarning(end: End) {
  names = job.joint.live_colors_beside(end).map(color => color.label.lower_ascii())

  if names.is_empty() { return }

  <p class="live-warning">
    <Icon name={icons.zap}/><span>"Live in this tube: {locale.list(names)}"</span>
  </p>
}
