// A joint, with all that's been planned and done in it. Other modules can read one, but can change
// it only through the functions in this module's parts, which all have to keep its claims.
import json { Json }
import ./budget { budget_of }
import ./cable { Cable, Centimeters, End }
import ./color { Color }
import ./color_code { Pair }
import ./refusal { Refusal }
import ./route { Loss, Route }
import ./splice {
  Event, Existing, Move, Obstacle, Opened, Side, Slot, Splice, TrayNumber, TraySize,
}

part joint/cables, joint/plan, joint/service, joint/cutting, joint/tries, joint/spares
part joint/provisional, joint/existing, joint/opening, joint/rerouting, joint/promises

pub data Settings {
  name: Text = "",
  tray_size: TraySize = 12,
  usual_loss: Loss = 0.05,
  cut_length: Centimeters = 4,  // What stripping and cleaving takes off an end, at each try.
  // What has to be left, to reach the splicer and coil in the tray.
  least_length: Centimeters = 60,
}

// What has happened to an end. `cut` counts from its latest break, or else from the cable's slack,
// so that a mistyped slack can still be corrected once the work has begun.
pub data Wear { broke_at: Centimeters? = none, cut: Centimeters = 0 }

pub type Joint {
  pub readonly settings: Settings = Settings {},
  pub readonly cables: Map<Int, Cable> = Map(),
  pub readonly live_ends: Set<End> = Set(),
  pub readonly routes: Map<Int, Route> = Map(),
  pub readonly splices: Map<Slot, Splice> = Map(),
  pub readonly wear: Map<End, Wear> = Map(),
  // The splices that were made after a test for light, and haven't yet gone into service.
  pub readonly provisional: Set<Slot> = Set(),
  pub readonly existing: Map<Slot, Existing> = Map(),
  pub readonly opened: List<Opened> = [],  // Oldest first.
}
  // No strand end belongs to more than one of today's splices, or to both sides of one.
  claim every _, splice in @splices { splice.left != splice.right }
  // allow(slow-guard): A closure holds hundreds of splices, not thousands.
  claim every slot, one in @splices {
    every other_slot, other in @splices {
      slot == other_slot
        or (one.left != other.left and one.left != other.right and one.right != other.right)
    }
  }
  // Every strand and route that's named is really there.
  claim every _, splice in @splices {
    has_strand(@cables, splice.left)
      and has_strand(@cables, splice.right)
      and @routes.has(splice.route)
  }
  claim every end in @live_ends { has_strand(@cables, end) }
  // An existing splice has a slot to itself, and two real strands that are uncut and in no other.
  claim every slot, one in @existing {
    not @splices.has(slot)
      and one.left != one.right
      and has_strand(@cables, one.left)
      and has_strand(@cables, one.right)
      and not @wear.has(one.left)
      and not @wear.has(one.right)
  }
  // allow(slow-guard): A closure holds hundreds of splices, not thousands.
  claim every slot, one in @existing {
    every other_slot, other in @existing { slot == other_slot or not one.shares_an_end(other) }
  }
  // Nothing is joined to its strands. A planned splice that names one only waits for it.
  // allow(slow-guard): A closure holds hundreds of splices, not thousands.
  claim every _, splice in @splices {
    every _, one in @existing {
      splice.loss is none or not (one.has_end(splice.left) or one.has_end(splice.right))
    }
  }
  // Its strands are live or dark together.
  claim every _, splice in @existing { @live_ends.has(splice.left) == @live_ends.has(splice.right) }
  // An opened splice's strands count as cut, so they're in no other existing splice.
  claim every record in @opened {
    record.splice.left != record.splice.right
      and has_strand(@cables, record.splice.left)
      and has_strand(@cables, record.splice.right)
      and @wear.has(record.splice.left)
      and @wear.has(record.splice.right)
  }
  // allow(slow-guard): A closure holds hundreds of splices, not thousands.
  claim every later in 0..@opened.size {
    every earlier in 0..later {
      not @opened[earlier].splice.shares_an_end(@opened[later].splice)
    }
  }
  // These cover every method, including one that's added later. They don't cover a plain function
  // that edits a joint's fields, so write each change as a method.
  claim every method except [mark_dark] { keeps_live_strands(old self, self) }
  claim every method except [mark_dark] { keeps_in_service(old self, self) }
  claim every method {
    keeps_the_logs(old self, self) and logs_each_change(old self, self)
  }
  claim every method except [fuse, snap] { keeps_worn_strands(old self, self) }
  claim every method {
    if fits_its_trays(old self) { fits_its_trays(self) }
  }
  claim every method {
    if records_real_strands(old self) { records_real_strands(self) }
  }
  claim every method except [keep] { overrules_no_redo(old self, self) }
  claim every method except [remove_existing, open_existing] { keeps_existing(old self, self) }
  claim every method except [open_existing] { @opened == old @opened }
  // `fuse` has its own form of this, and `plan` is one step of `plan_run`.
  claim every method except [fuse, plan] {
    if is_settled(old self) { carries_over(old self, self) }
  }

pub Joint is Json

pub fn Joint.new() -> Joint { Joint {} }

fn has_strand(cables: Map<Int, Cable>, end: End) -> Bool {
  cables.get(end.cable) is some(cable) and 1 <= end.number <= cable.code.count
}

spec fn keeps_other_splices(earlier: Joint, later: Joint, changed: Slot) -> Bool {
  every slot: Slot {
    slot == changed or later.splices.get(slot) == earlier.splices.get(slot)
  }
}

fn unused_id<T>(rows: Map<Int, T>) -> Int {
  claim not rows.has(result)

  // It doesn't count on from the highest id, since a file may give any.
  var id = rows.size + 1
  while rows.has(id) { id += 1 }
  id
}

pub fn Joint.colors_of(self, end: End) -> Pair? {
  (try @cables.get(end.cable)).code.pair_of(end.number)
}

pub fn Joint.slot_of(self, end: End) -> Slot? {
  claim (result is none) == every _, splice in @splices { not splice.has_end(end) }
  claim if result is some(slot) { @splices.get(slot) is some(splice) and splice.has_end(end) }

  for slot, splice in @splices {
    if splice.has_end(end) { return slot }
  }

  none
}

// The slots that hold one of today's splices, tray by tray.
pub fn Joint.slots(self) -> List<Slot> { @splices.keys().sorted() }

// The same, along with those that hold an existing one.
pub fn Joint.filled_slots(self) -> List<Slot> { (@splices.keys() + @existing.keys()).sorted() }

pub fn Joint.has_any_splice(self) -> Bool {
  not (@splices.is_empty() and @existing.is_empty() and @opened.is_empty())
}

// The two strands in a slot, whichever kind of splice it holds.
pub fn Joint.ends_in(self, slot: Slot) -> (End, End)? {
  if @splices.get(slot) is some(splice) { return (splice.left, splice.right) }
  held = try @existing.get(slot)
  (held.left, held.right)
}

pub fn Joint.trays(self) -> List<Int> { Set.of(@filled_slots().map(slot => Int(slot.tray))).keys() }

pub fn Joint.slots_in(self, tray: Int) -> List<Slot> {
  @filled_slots().filter(slot => slot.tray == tray)
}

pub fn Joint.change_settings(edit self, settings: Settings) {
  if @splices.any((slot, _) => slot.position > settings.tray_size) { fail Refusal.no_room }
  for slot, _ in @existing {
    if slot.position > settings.tray_size { fail Refusal.would_lose_slot(slot) }
  }

  for record in @opened {
    if record.slot.position > settings.tray_size { fail Refusal.would_lose_slot(record.slot) }
  }

  @settings = settings
  @settle()
}
