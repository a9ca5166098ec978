// Lays out one tray of the diagram, as lines that are gathered into tubes at each side.
import ./rules/cable { End }
import ./rules/color { Color }
import ./rules/joint { Joint }
import ./rules/splice { Move, Side, Slot }

// A strand that was given up has a line of its own, just above the splice that it was in.
pub type Line = splice(Slot, left: End, right: End) | given_up(Move)

pub data Strand { line: Int, number: Int, color: Color }

// Neighboring lines that come out of the same tube.
pub data Bundle { cable: Int, tube: Color, strands: List<Strand> }

pub fn lines_in(joint: Joint, tray: Int) -> List<Line> {
  joint.slots_in(tray).flat_map(slot => lines_for(joint, slot))
}

// This many fit under a heading on A4 that's turned sideways, with room for wide margins.
pub const lines_to_a_piece = 14

// A tray's lines, in pieces that each fit on a sheet. A splice stays with the strands that it gave
// up, unless they're too many for that.
pub fn pieces_of(joint: Joint, tray: Int) -> List<List<Line>> {
  var pieces = List<List<Line>>()
  for slot in joint.slots_in(tray) {
    for lines in lines_for(joint, slot).chunks(lines_to_a_piece) {
      if edit pieces.last() is some(piece) and piece.size + lines.size <= lines_to_a_piece {
        piece.extend(lines)
      } else {
        pieces.push(lines)
      }
    }
  }

  pieces
}

fn lines_for(joint: Joint, slot: Slot) -> List<Line> {
  (left, right) = joint.ends_in(slot) else panic("the slot is filled")
  moves = joint.splices.get(slot)?.moves() else []
  moves.map(move => Line.given_up(move)) + [Line.splice(slot, left, right)]
}

fn Line.end(self, side: Side) -> End? {
  match self {
    :splice(_, left, right) => if side == :left { left } else { right }
    :given_up(move) => if move.side == side { move.from } else { none }
  }
}

pub fn bundles(joint: Joint, lines: [Line], side: Side) -> List<Bundle> {
  var found = List<Bundle>()
  for at, line in lines {
    end = line.end(side) else continue
    pair = joint.colors_of(end) else continue
    strand = Strand { line: at, number: end.number, color: pair.strand }
    if edit found.last() is some(bundle)
        and bundle.cable == end.cable
        and bundle.tube == pair.tube {
      bundle.strands.push(strand)
    } else {
      found.push(Bundle { cable: end.cable, tube: pair.tube, strands: [strand] })
    }
  }

  found
}
