// One splice, and its place in a tray.
import json { Json }
import ./cable { Centimeters, End }
import ./route { Loss }

pub type TrayNumber = Int where 1 <= it <= 999, "Enter a tray from 1 to 999."
pub type TraySize = Int where 1 <= it <= 144, "Enter from 1 to 144."

pub data Slot { tray: TrayNumber, position: TraySize }
pub Slot is Json, Ordered

// The next slot of this tray, or else the first of the next. It's none after the last tray.
pub fn Slot.next(self, tray_size: TraySize) -> Slot? {
  claim if result is some(next) { self < next and next.position <= tray_size }
  claim every other: Slot {
    if self < other and other.position <= tray_size { result is some(next) and next <= other }
  }

  if @position < tray_size { return Slot { tray: @tray, position: @position + 1 } }
  Slot { tray: try TrayNumber.of(@tray + 1), position: 1 }
}

pub type Side = left | right

// Why an end can't be cut.
pub type Obstacle = is_live | too_short

pub data Move { side: Side, from: End, to: End, reason: Obstacle }

pub type Event =
  | fused(Loss)
  | corrected(Loss)
  | broke(End, Centimeters)
  | moved(Move)
  | kept
  // It has the routes' names, since either may be renamed or removed afterward.
  | rerouted(from: Text, to: Text)

pub fn Event.strands(self) -> List<End> {
  claim if self is :broke(end, _) { result.has(end) }
  claim if self is :moved(move) { result.has(move.from) and result.has(move.to) }

  match self {
    :broke(end, _) => [end]
    :moved(move) => [move.from, move.to]
    :fused(_) | :corrected(_) | :kept | :rerouted(_, _) => []
  }
}

// `loss` is none while the two ends aren't joined. `log` has all that's been done, oldest first.
pub data Splice { route: Int, left: End, right: End, loss: Loss? = none, log: List<Event> = [] }
pub Splice is Json

pub fn Splice.record(edit self, event: Event) {
  match event {
    :fused(loss) | :corrected(loss) => @loss = loss
    :kept | :rerouted(_, _) => {}
    :broke(_, _) => @loss = none
    :moved(move) => {
      if move.side == :left { @left = move.to } else { @right = move.to }
      @loss = none
    }
  }

  @log.push(event)
}

pub fn Splice.has_end(self, end: End) -> Bool { @left == end or @right == end }

pub fn Splice.end(self, side: Side) -> End {
  if side == :left { @left } else { @right }
}

pub fn Splice.is_joined(self) -> Bool { @loss is not none }

pub fn Splice.is_begun(self) -> Bool { @is_joined() or not @log.is_empty() }

// Whether the technician has chosen to keep this reading, in spite of a call for a redo.
pub fn Splice.is_kept(self) -> Bool { @log.last() is some(:kept) }

pub fn Splice.tries(self) -> Int { @log.count(event => event is :fused(_)) }

pub fn Splice.moves(self) -> List<Move> {
  claim every move: Move { result.has(move) == @log.has(:moved(move)) }

  @log.filter_map(event => if event is :moved(move) { move } else { none })
}

// A splice that the joint held before today's work. It has no route, loss or log.
pub data Existing { left: End, right: End }
pub Existing is Json

pub fn Existing.has_end(self, end: End) -> Bool { @left == end or @right == end }

pub fn Existing.shares_an_end(self, other: Existing) -> Bool {
  other.has_end(@left) or other.has_end(@right)
}

pub fn Existing.has_cable(self, id: Int) -> Bool { @left.cable == id or @right.cable == id }

// An existing splice that's been cut out, and the slot that it was in.
pub data Opened { slot: Slot, splice: Existing }
