// Every strand of a cable, tube by tube. Pressing one marks it live, or dark again.
import icons { Icon }
import ../job
import ../marks
import ../rules/cable { End }
import ../rules/color { Color }
import ../rules/color_code { ColorCode }
import ../words
import ./paint { Swatch }

table Use | label: Str {
  marked  | "live"
  planned | "in a splice"
  short   | "too short"
  spare   | "spare"
}

fn use_of(end: End) -> Use {
  match job.joint.why_unusable(end) {
    none => :spare
    some(:is_live(_)) => :marked
    some(:is_taken(_, _)) | some(:in_existing(_, _)) => :planned
    else => :short
  }
}

pub view StrandMap(id: Int, code: ColorCode) {
  <div class="map">
    for tube, color in code.tubes.colors key color {
      <div class="tube">
        <span class="tube-name"><Swatch color={color}/>"{color.label} tube"</span>
        <div class="strands">
          for at, number in code.numbers_in(tube) key number {
            <Strand end={End { cable: id, number }} color={code.strands.colors[at]}/>
          }
        </div>
      </div>
    }
  </div>
}

view Strand(end: End, color: Color) {
  live use = use_of(end)

  <button
    class="strand plain ink-{color.name} {@use.name}"
    class.ringed={color.is_ringed}
    aria-label={words.strand(job.joint, end)}
    aria-pressed={@use == :marked}
    data-tip="{color.label} strand, {@use.label}"
    on.click={if @use == :marked { marks.mark_dark([end]) } else { marks.mark_live([end]) }}
  >
    "{end.number}"
    <Mark use={@use}/>
  </button>
}

view Mark(use: Use) {
  icon = match use {
    :marked => icons.zap
    :planned => icons.link_2
    :short => icons.scissors
    :spare => return
  }

  <span class="mark {use.name}"><Icon name={icon}/></span>
}

pub view Legend() {
  <div class="legend row">
    for use in Use.all if use != :spare { <span><Mark use={use}/>{use.label}</span> }
  </div>
}
