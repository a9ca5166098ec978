// What the screens and the sheet say of a slot, whichever kind of splice it holds.
import ./job
import ./rules/budget { budget_of }
import ./rules/cable { End }
import ./rules/guide { Status }
import ./rules/route { Loss }
import ./rules/splice { Event, Opened, Slot }
import ./words

pub type Kind = unmade | joined | existing

pub data Summary {
  slot: Slot,
  kind: Kind,
  left: End,
  right: End,
  label: Text,  // Its status, in words.
  tone: Literal,
  // Only one of today's splices has these.
  status: Status? = none,
  route: Text? = none,
  loss: Loss? = none,
}

table tone_of(status: Status) -> Literal {
  :to_splice                           => "plain"
  :done                                => "success"
  :kept or :open_first or :needs_spare => "warning"
  :redo or :no_spare or :in_service    => "danger"
}

// It's none if the slot is empty.
pub fn summary_of(slot: Slot) -> Summary? {
  if job.joint.existing.get(slot) is some(splice) {
    is_in_service = job.joint.is_existing_in_service(slot)
    return Summary {
      slot,
      kind: :existing,
      left: splice.left,
      right: splice.right,
      label: if is_in_service { Status.in_service.label } else { "Existing" },
      tone: if is_in_service { tone_of(:in_service) } else { "plain" },
    }
  }

  splice = try job.joint.splices.get(slot)
  status = job.statuses[slot]
  Summary {
    slot,
    kind: if splice.is_joined() { :joined } else { :unmade },
    left: splice.left,
    right: splice.right,
    label: status.label,
    tone: tone_of(status),
    status,
    route: job.joint.routes[splice.route].name,
    loss: splice.loss,
  }
}

// Every slot that holds a splice, tray by tray.
pub fn summaries() -> List<Summary> {
  job.joint.filled_slots().filter_map(slot => summary_of(slot))
}

pub fn summary_of_opened(record: Opened) -> Summary {
  (left, right) = (record.splice.left, record.splice.right)
  Summary { slot: record.slot, kind: :existing, left, right, label: "Opened", tone: "plain" }
}

// The route's name, or what stands in its place.
pub fn Summary.caption(self) -> Text { @route else "Existing splice" }

// It's none for an existing splice, which has no allowance.
pub fn Summary.is_over(self) -> Bool? {
  if @kind == :existing { none } else { budget_of(job.joint, @slot).is_over() }
}

pub fn Summary.history(self) -> List<Event> {
  if @kind == :existing { [] } else { job.joint.splices[@slot].log }
}

// What its sleeve says in the tray, beside the splice in hand.
pub fn Summary.in_tray(self) -> Text {
  if @status is some(:done) | some(:kept) and @loss is some(loss) {
    words.figure(loss)
  } else {
    @label
  }
}

pub data Outcome { text: Text, tone: Literal }

// What its sleeve says in the diagram, which gives how it came out and not what's left to do.
pub fn Summary.in_diagram(self) -> Outcome {
  status = @status else return Outcome { text: @label, tone: @tone }
  text = words.decibels(@loss else return Outcome { text: "Not spliced", tone: @tone })
  if @is_over() == true { return Outcome { text: "{text}, over", tone: "danger" } }
  Outcome { text, tone: if status.is_finished { "success" } else { @tone } }
}
