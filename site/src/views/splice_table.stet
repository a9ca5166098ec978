// Every splice, in a table where they can be selected, and then removed or given another route.
import fields
import extra/data_table { DataTable, column }
import ../changes
import ../job
import ../other_tabs
import ../rules/splice { Slot }
import ../words
import ./reroute_dialog { RerouteDialog }
import ./strand_name { StrandName }

// A tick goes by the `id`, so it's dropped when its splice leaves the slot or changes a strand.
data Line { id: Text, slot: Slot, place: Text, route: Text, from: Text, to: Text, status: Text }
Line is fields.Fields

fn line_for(slot: Slot) -> Line {
  (route, status): (Text, Text) = if job.joint.splices.get(slot) is some(splice) {
    (job.joint.routes[splice.route].name, job.statuses[slot].label)
  } else {
    (words.existing_caption, words.existing_status(job.joint, slot))
  }

  (left, right) = job.joint.ends_in(slot) else panic("the slot is filled")
  place = "Tray {slot.tray}, slot {slot.position}"
  kind = if job.joint.existing.has(slot) { "existing" } else { "planned" }
  Line {
    id: "{job.serial} {place} {kind} {left.cable}#{left.number} {right.cable}#{right.number}",
    slot,
    place,
    route,
    from: words.strand(job.joint, left),
    to: words.strand(job.joint, right),
    status,
  }
}

pub view SpliceTable() {
  live columns = [
    column("place", "Place", sortable: false),
    column("route", "Route", filter: true),
    column("from", "From (tube / strand)", sortable: false, cell_class: "wrap"),
    column("to", "To (tube / strand)", sortable: false, cell_class: "wrap"),
    column("status", "Status", filter: true, cell_class: "card-top"),
  ]
  live lines = job.joint.filled_slots().map(slot => line_for(slot))
  live table = data_table.table(@lines, line => line.id, @columns, selectable: true)
  var rerouting: List<Slot>? = none

  fn selected_slots() -> List<Slot> { @table.selected_rows().map(line => line.slot) }

  fn finish_rerouting() {
    @rerouting = none
    @table.clear_selection()
  }

  fn remove_selected() {
    if not other_tabs.is_up_to_date() { return }
    slots = selected_slots()
    summary = "Removed {slots.size.with_noun("splice", "splices")}"
    changes.make_or_warn(summary, joint => {
      for slot in slots {
        if joint.existing.has(slot) { joint.remove_existing(slot) } else { joint.unplan(slot) }
      }
    })

    @table.clear_selection()
  }

  <DataTable table={@table} label="Splices">
    view buttons() {
      <div class="row">
        <button disabled={@table.selected.is_empty()} on.click={@rerouting = selected_slots()}>
          "Change route"
        </button>
        <button disabled={@table.selected.is_empty()} on.click={remove_selected()}>
          "Remove selected"
        </button>
      </div>
    }

    view cell(line, field) {
      (left, right) = job.joint.ends_in(line.slot) else return
      match field {
        "from" => <StrandName end={left}/>
        "to" => <StrandName end={right}/>
        "status" if job.joint.existing.has(line.slot) => <ExistingBadge slot={line.slot}/>
        "status" => <span class="badge {words.tone(job.statuses[line.slot])}">{line.status}</span>
        else => "{@table.cell_text(line, field)}"
      }
    }
  </DataTable>
  if @rerouting is some(slots) {
    <RerouteDialog slots={slots} on.change={finish_rerouting()} on.close={@rerouting = none}/>
  }
}

pub view ExistingBadge(slot: Slot) {
  <span class="badge existing tone-{words.existing_tone(job.joint, slot)}">
    {words.existing_status(job.joint, slot)}
  </span>
}
