// One tray as it was built, or a piece of one. The right side is the mirror image of the left.
import ../diagram_layout { Bundle, Line, bundles }
import ../job
import ../rules/splice { Move, Side, Slot }
import ../slot_summary { summary_of }
import ../words
import ./paint { Fiber, bend }

const width = 1040
const center = width / 2
const line_height = 38
const tube_end = 140
const fan_end = 210
const stub_end = 330
const sleeve_start = center - 52

fn y_of(line: Int) -> Int { line * line_height + 24 }

fn mirrored(x: Int, side: Side) -> Int {
  if side == :left { x } else { width - x }
}

// The width to squeeze a name into, if it would otherwise be wider than `room`.
fn squeezed(name: Str, room: Int) -> Int? {
  if name.char_count() * 7 > room { room } else { none }
}

pub view TrayDiagram(label: Str, lines: [Line]) {
  <svg
    class="tray-diagram"
    viewBox="0 0 {width} {lines.size * line_height + 8}"
    role="img"
    aria-label={label}
  >
    for side in Side.all {
      for at, bundle in bundles(job.joint, lines, side) key at {
        <Tube bundle={bundle} side={side} lines={lines}/>
      }
    }
    for at, line in lines key at {
      <g transform="translate(0 {y_of(at)})">
        match line {
          :splice(slot, _, _) => <Sleeve slot={slot}/>
          :given_up(move) => <GivenUp move={move}/>
        }
      </g>
    }
  </svg>
}

view Tube(bundle: Bundle, side: Side, lines: [Line]) {
  name = (job.joint.cables.get(bundle.cable) else return).name
  middle = bundle.strands.sum(strand => y_of(strand.line)) / bundle.strands.size
  mouth = mirrored(tube_end, side)

  <g class={side.name}>
    for at, strand in bundle.strands key strand.line {
      y = y_of(strand.line)
      start_y = middle + (2 * at + 1 - bundle.strands.size) * 11 / bundle.strands.size
      reach = if lines.get(strand.line) is some(:given_up(_)) { stub_end } else { sleeve_start }
      fan = bend(mouth, start_y, mirrored(fan_end, side), y)

      <Fiber path="M{mouth} {start_y}{fan}H{mirrored(reach, side)}" color={strand.color} width={4}/>
      <text class="strand" x={mirrored(fan_end, side)} y={y - 8}>
        "#{strand.number} {strand.color.label}"
      </text>
    }
    <g
      class="tube ink-{bundle.tube.name}"
      transform="translate({mirrored(tube_end / 2, side)} {middle})"
    >
      <rect x={1 - tube_end / 2} y="-17" width={tube_end - 2} height="34" rx="5"/>
      <text
        class="cable"
        y="-3"
        textLength={squeezed(name, tube_end - 10)}
        lengthAdjust="spacingAndGlyphs"
      >
        {name}
      </text>
      <text class="color" y="11">"{bundle.tube.label} tube"</text>
    </g>
  </g>
}

view Sleeve(slot: Slot) {
  summary = summary_of(slot) else return
  outcome = summary.in_diagram()
  caption = summary.caption()

  <text class="slot" x={sleeve_start - 8} y="-8">"Slot {slot.position}"</text>
  <text
    class="route"
    x={width - sleeve_start + 8}
    y="-8"
    textLength={squeezed(caption, 135)}
    lengthAdjust="spacingAndGlyphs"
  >
    {caption}
  </text>
  <g class="sleeve tone-{outcome.tone} {summary.kind.name}">
    <rect
      x={sleeve_start}
      y="-12"
      width={width - 2 * sleeve_start}
      height="24"
      rx={if summary.kind == :existing { 0 } else { 12 }}
    />
    <text x={center} y="4">{outcome.text}</text>
  </g>
}

view GivenUp(move: Move) {
  <g class="given-up {move.side.name}">
    <path d="M{mirrored(stub_end + 9, move.side) - 6} -6l12 12m0 -12l-12 12"/>
    <text x={mirrored(stub_end + 24, move.side)} y="4">
      "{words.obstacle(move.reason)}, moved to #{move.to.number}"
    </text>
  </g>
}
