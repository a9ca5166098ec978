// One tray as it was built, or a piece of one. The right side is the mirror image of the left.
import ../diagram_layout { Bundle, Line, bundles }
import ../job
import ../rules/budget { budget_of }
import ../rules/splice { Move, Side, Slot }
import ../words
import ./paint { Fiber, bend }

const width = 1040
const center = width / 2
const line_height = 38
const tube_end = 140
const fan_end = 210
const stub_end = 330
const sleeve_start = center - 52

fn y_of(line: Int) -> Int { line * line_height + 24 }

fn mirrored(x: Int, side: Side) -> Int {
  if side == :left { x } else { width - x }
}

// The width to squeeze a name into, if it would otherwise be wider than `room`.
fn squeezed(name: Str, room: Int) -> Int? {
  if name.char_count() * 7 > room { room } else { none }
}

pub view TrayDiagram(label: Str, lines: [Line]) {
  <svg
    class="tray-diagram"
    viewBox="0 0 {width} {lines.size * line_height + 8}"
    role="img"
    aria-label={label}
  >
    for side in Side.all {
      for at, bundle in bundles(job.joint, lines, side) key at {
        <Tube bundle={bundle} side={side} lines={lines}/>
      }
    }
    for at, line in lines key at {
      <g transform="translate(0 {y_of(at)})">
        match line {
          :splice(slot, _) | :existing(slot, _) => <Sleeve slot={slot}/>
          :given_up(move) => <GivenUp move={move}/>
        }
      </g>
    }
  </svg>
}

view Tube(bundle: Bundle, side: Side, lines: [Line]) {
  name = (job.joint.cables.get(bundle.cable) else return).name
  middle = bundle.strands.sum(strand => y_of(strand.line)) / bundle.strands.size
  mouth = mirrored(tube_end, side)

  <g class={side.name}>
    for at, strand in bundle.strands key strand.line {
      y = y_of(strand.line)
      start_y = middle + (2 * at + 1 - bundle.strands.size) * 11 / bundle.strands.size
      reach = if lines.get(strand.line) is some(:given_up(_)) { stub_end } else { sleeve_start }
      fan = bend(mouth, start_y, mirrored(fan_end, side), y)

      <Fiber path="M{mouth} {start_y}{fan}H{mirrored(reach, side)}" color={strand.color} width={4}/>
      <text class="strand" x={mirrored(fan_end, side)} y={y - 8}>
        "#{strand.number} {strand.color.label}"
      </text>
    }
    <g
      class="tube ink-{bundle.tube.name}"
      transform="translate({mirrored(tube_end / 2, side)} {middle})"
    >
      <rect x={1 - tube_end / 2} y="-17" width={tube_end - 2} height="34" rx="5"/>
      <text
        class="cable"
        y="-3"
        textLength={squeezed(name, tube_end - 10)}
        lengthAdjust="spacingAndGlyphs"
      >
        {name}
      </text>
      <text class="color" y="11">"{bundle.tube.label} tube"</text>
    </g>
  </g>
}

pub type Kind = unmade | joined | existing

// What a splice's sleeve says, how it's drawn, and the route that's written beside it.
pub data Outcome { text: Text, tone: Literal, kind: Kind, route: Text }

pub fn outcome_of(slot: Slot) -> Outcome {
  splice = job.joint.splices.get(slot) else return Outcome {
    text: words.existing_status(job.joint, slot),
    tone: words.existing_tone(job.joint, slot),
    kind: :existing,
    route: words.existing_caption,
  }

  status = job.statuses[slot]
  route = job.joint.routes[splice.route].name
  loss = splice.loss
    else return Outcome { text: "Not spliced", tone: words.tone(status), kind: :unmade, route }
  text = words.decibels(loss)
  if budget_of(job.joint, slot).is_over() {
    return Outcome { text: "{text}, over", tone: "danger", kind: :joined, route }
  }

  Outcome {
    text,
    tone: if status.is_finished { "success" } else { words.tone(status) },
    kind: :joined,
    route,
  }
}

view Sleeve(slot: Slot) {
  if job.joint.ends_in(slot) is none { return }

  outcome = outcome_of(slot)
  route = outcome.route

  <text class="slot" x={sleeve_start - 8} y="-8">"Slot {slot.position}"</text>
  <text
    class="route"
    x={width - sleeve_start + 8}
    y="-8"
    textLength={squeezed(route, 135)}
    lengthAdjust="spacingAndGlyphs"
  >
    {route}
  </text>
  <g class="sleeve tone-{outcome.tone} {outcome.kind.name}">
    <rect
      x={sleeve_start}
      y="-12"
      width={width - 2 * sleeve_start}
      height="24"
      rx={if outcome.kind == :existing { 0 } else { 12 }}
    />
    <text x={center} y="4">{outcome.text}</text>
  </g>
}

view GivenUp(move: Move) {
  <g class="given-up {move.side.name}">
    <path d="M{mirrored(stub_end + 9, move.side) - 6} -6l12 12m0 -12l-12 12"/>
    <text x={mirrored(stub_end + 24, move.side)} y="4">
      "{words.obstacle(move.reason)}, moved to #{move.to.number}"
    </text>
  </g>
}
