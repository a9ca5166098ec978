// Every splice, in a table from which those that aren't begun or in service can be removed.
import fields
import extra/data_table { DataTable, column }
import ../job
import ../rules/splice { Slot }
import ../words
import ./strand_name { StrandName }

data Line { slot: Slot, place: Text, route: Text, from: Text, to: Text, status: Text }
Line is fields.Fields

fn line_for(slot: Slot) -> Line {
  (route, status): (Text, Text) = if job.joint.splices.get(slot) is some(splice) {
    (job.joint.routes[splice.route].name, job.statuses[slot].label)
  } else {
    (words.existing_caption, words.existing_status(job.joint, slot))
  }

  (left, right) = job.joint.ends_in(slot) else panic("the slot is filled")
  Line {
    slot,
    place: "Tray {slot.tray}, slot {slot.position}",
    route,
    from: words.strand(job.joint, left),
    to: words.strand(job.joint, right),
    status,
  }
}

pub view SpliceTable() {
  live columns = [
    column("place", "Place", sortable: false),
    column("route", "Route", filter: true),
    column("from", "From (tube / strand)", sortable: false, cell_class: "wrap"),
    column("to", "To (tube / strand)", sortable: false, cell_class: "wrap"),
    column("status", "Status", filter: true, cell_class: "card-top"),
  ]
  live lines = job.joint.filled_slots().map(slot => line_for(slot))
  live table = data_table.table(@lines, line => line.place, @columns, selectable: true)

  fn remove_selected() {
    slots = @table.selected_rows().map(line => line.slot)
    summary = "Removed {slots.size.with_noun("splice", "splices")}"
    job.change_or_warn(summary, joint => {
      for slot in slots {
        if joint.existing.has(slot) { joint.remove_existing(slot) } else { joint.unplan(slot) }
      }
    })

    @table.clear_selection()
  }

  <DataTable table={@table} label="Splices">
    view buttons() {
      <button disabled={@table.selected.is_empty()} on.click={remove_selected()}>
        "Remove selected"
      </button>
    }

    view cell(line, field) {
      (left, right) = job.joint.ends_in(line.slot) else return
      match field {
        "from" => <StrandName end={left}/>
        "to" => <StrandName end={right}/>
        "status" if job.joint.existing.has(line.slot) => <ExistingBadge slot={line.slot}/>
        "status" => <span class="badge {words.tone(job.statuses[line.slot])}">{line.status}</span>
        else => "{@table.cell_text(line, field)}"
      }
    }
  </DataTable>
}

pub view ExistingBadge(slot: Slot) {
  <span class="badge existing tone-{words.existing_tone(job.joint, slot)}">
    {words.existing_status(job.joint, slot)}
  </span>
}
