// A picture of the splice in hand: two opened tubes, with one strand of each led to the splicer.
import ../job
import ../light_test
import ../rules/cable { End }
import ../rules/splice { Slot, Splice }
import ../words
import ./paint { Fiber, bend }

const width = 720
const height = 200
const middle = height / 2
const tube_mouth = 80
const fan_end = 190

pub view Bench(slot: Slot, splice: Splice) {
  live label = "{words.strand(job.joint, splice.left)} to {words.strand(job.joint, splice.right)}"
  live is_led =
    splice.is_joined() or (job.joint.can_cut(slot) and light_test.needed_for(slot) is none)

  <svg class="bench" viewBox="0 0 {width} {height}" role="img" aria-label={@label}>
    <g class="left"><OpenTube end={splice.left} is_led={@is_led}/></g>
    <g class="right" transform="translate({width} 0) scale(-1 1)">
      <OpenTube end={splice.right} is_led={@is_led}/>
    </g>
    <g transform="translate({width / 2} {middle})">
      if splice.loss is some(loss) {
        <path class="bare" d="M-7 0H7"/>
        <rect class="sleeve" x="-56" y="-13" width="112" height="26" rx="13"/>
        <text y="-28">{words.decibels(loss)}</text>
      } else if @is_led {
        <path class="electrodes" d="M-6 -78h12v40l-6 20l-6 -20zM-6 78h12v-40l-6 -20l-6 20z"/>
        <ellipse class="arc" rx="3" ry="16"/>
      } else {
        <g class="stop"><circle r="28"/><path d="M-20 -20L20 20"/></g>
      }
    </g>
  </svg>
}

view OpenTube(end: End, is_led: Bool) {
  code = (job.joint.cables.get(end.cable) else return).code
  pair = code.pair_of(end.number) else return
  numbers = code.numbers_in(code.tube_of(end.number))
  half_gap = min(11, 88 / numbers.size)

  for at, number in numbers key number {
    offset = 2 * at + 1 - numbers.size
    start_y = middle + offset * 11 / numbers.size
    y = middle + offset * half_gap
    fan = "M{tube_mouth} {start_y}{bend(tube_mouth, start_y, fan_end, y)}h30"
    is_live = job.joint.carries_light(End { ..end, number })

    if number == end.number {
      lead = "{bend(fan_end + 30, y, 305, middle)}H{width / 2 - 7}"
      <g class="wanted">
        <Fiber path={if is_led { fan + lead } else { fan }} color={pair.strand} width={7}/>
      </g>
    } else {
      <g class.idle={not is_live}><Fiber path={fan} color={code.strands.colors[at]} width={3}/></g>
    }

    if is_live { <circle class="light" cx={fan_end + 30} cy={y} r="4.5"/> }
  }

  <g class="tube"><Fiber path="M0 {middle}H{tube_mouth + 4}" color={pair.tube} width={34}/></g>
}
