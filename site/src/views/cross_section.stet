// A cable's cut face. Tubes and strands are both counted clockwise from the top.
import ../rules/color { Color }
import ../rules/color_code { ColorCode }

const half_turn = 3.141592653589793

// As in a real cable, filler rods make up a ring that has too few tubes.
const least_in_ring = 5

data Disc { x: F64, y: F64, radius: F64 }

const core = Disc { x: 0.0, y: 0.0, radius: 88.0 }

// One of `count` equal discs that line the inside of this one.
fn Disc.inner(self, at: Int, count: Int) -> Disc {
  half_angle = half_turn / F64(max(count, least_in_ring))
  reach = @radius / (1.0 + half_angle.sin())
  angle = 2.0 * half_angle * F64(at)
  Disc {
    x: @x + reach * angle.sin(),
    y: @y - reach * angle.cos(),
    radius: reach * half_angle.sin(),
  }
}

fn Disc.scaled(self, factor: F64) -> Disc { Disc { ..self, radius: @radius * factor } }

pub view CrossSection(code: ColorCode, found: Int? = none) {
  tubes = code.tubes.colors

  <svg viewBox="-100 -100 200 200" aria-hidden="true">
    <circle class="jacket" r="95"/>
    <circle class="filler" r="20"/>
    for at in tubes.size..max(tubes.size, least_in_ring) {
      rod = core.inner(at, tubes.size).scaled(0.95)
      <circle class="filler" cx={rod.x} cy={rod.y} r={rod.radius}/>
    }
    for tube, color in tubes key color {
      wall = core.inner(tube, tubes.size).scaled(0.95)
      numbers = code.numbers_in(tube)

      <g class.faded={found is some(wanted) and not numbers.has(wanted)}>
        <Dot disc={wall} color={color}/>
        <circle class="gel" cx={wall.x} cy={wall.y} r={wall.radius * 0.8}/>
        for at, number in numbers key number {
          glass = wall.scaled(0.74).inner(at, numbers.size)
          <g class.found={found == number}>
            <Dot disc={glass.scaled(0.88)} color={code.strands.colors[at]}/>
            if found == number {
              <path
                class="pointer"
                d="M{wall.x} {wall.y}L{(wall.x + glass.x) / 2.0} {(wall.y + glass.y) / 2.0}"
              />
              <circle class="pointer" cx={glass.x} cy={glass.y} r={glass.radius + 1.5}/>
            }
          </g>
        }
      </g>
    }
  </svg>
}

view Dot(disc: Disc, color: Color) {
  <circle class="dot ink-{color.name}" cx={disc.x} cy={disc.y} r={disc.radius}/>
  if color.is_ringed {
    <circle
      class="rings ink-{color.name}"
      cx={disc.x}
      cy={disc.y}
      r={disc.radius * 0.9}
      stroke-width={disc.radius * 0.2}
      pathLength="24"
    />
  }
}
