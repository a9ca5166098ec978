// A picture of the splice in hand: two opened tubes, with one strand of each led to the splicer.
import ../job
import ../rules/cable { End }
import ../rules/splice { Splice }
import ../words
import ./paint { Fiber, bend }

const width = 720
const height = 200
const middle = height / 2
const tube_mouth = 80
const fan_end = 190

pub view Bench(splice: Splice) {
  live label = "{words.strand(job.joint, splice.left)} to {words.strand(job.joint, splice.right)}"

  <svg class="bench" viewBox="0 0 {width} {height}" role="img" aria-label={@label}>
    <g class="left"><OpenTube end={splice.left}/></g>
    <g class="right" transform="translate({width} 0) scale(-1 1)"><OpenTube end={splice.right}/></g>
    <g transform="translate({width / 2} {middle})">
      if splice.loss is some(loss) {
        <rect class="sleeve" x="-56" y="-13" width="112" height="26" rx="13"/>
        <text y="-28">{words.decibels(loss)}</text>
      } else {
        <path class="electrodes" d="M-6 -78h12v40l-6 20l-6 -20zM-6 78h12v-40l-6 -20l-6 20z"/>
        <ellipse class="arc" rx="3" ry="16"/>
      }
    </g>
  </svg>
}

view OpenTube(end: End) {
  code = (job.joint.cables.get(end.cable) else return).code
  pair = code.pair_of(end.number) else return
  numbers = code.numbers_in(code.tube_of(end.number))
  half_gap = min(11, 88 / numbers.size)

  for at, number in numbers key number {
    offset = 2 * at + 1 - numbers.size
    start_y = middle + offset * 11 / numbers.size
    y = middle + offset * half_gap
    fan = "M{tube_mouth} {start_y}{bend(tube_mouth, start_y, fan_end, y)}h30"
    is_live = job.joint.live_ends.has(End { ..end, number })

    if number == end.number {
      <g class="wanted">
        <Fiber
          path="{fan}{bend(fan_end + 30, y, 305, middle)}H{width / 2 - 7}"
          color={pair.strand}
          width={7}
        />
      </g>
    } else {
      <g class.idle={not is_live}><Fiber path={fan} color={code.strands.colors[at]} width={3}/></g>
    }

    if is_live { <circle class="light" cx={fan_end + 30} cy={y} r="4.5"/> }
  }

  <g class="tube"><Fiber path="M0 {middle}H{tube_mouth + 4}" color={pair.tube} width={34}/></g>
}
