// Every planned splice, in a table from which those that haven't been begun can be removed.
import fields
import extra/data_table { DataTable, column }
import ../job
import ../rules/splice { Slot }
import ../words
import ./strand_name { StrandName }

data Line { slot: Slot, place: Text, route: Text, from: Text, to: Text, status: Text }
Line is fields.Fields

fn line_for(slot: Slot) -> Line {
  splice = job.joint.splices[slot]
  Line {
    slot,
    place: "Tray {slot.tray}, slot {slot.position}",
    route: job.joint.routes[splice.route].name,
    from: words.strand(job.joint, splice.left),
    to: words.strand(job.joint, splice.right),
    status: job.statuses[slot].label,
  }
}

pub view SpliceTable() {
  live columns = [
    column("place", "Place", sortable: false),
    column("route", "Route", filter: true),
    column("from", "From (tube / strand)", sortable: false, cell_class: "wrap"),
    column("to", "To (tube / strand)", sortable: false, cell_class: "wrap"),
    column("status", "Status", filter: true, cell_class: "card-top"),
  ]
  live lines = job.joint.slots().map(slot => line_for(slot))
  live table = data_table.table(@lines, line => line.place, @columns, selectable: true)

  fn remove_selected() {
    slots = @table.selected_rows().map(line => line.slot)
    summary = "Removed {slots.size.with_noun("splice", "splices")}"
    job.change_or_warn(summary, joint => {
      for slot in slots { joint.unplan(slot) }
    })

    @table.clear_selection()
  }

  <DataTable table={@table} label="Splices">
    view buttons() {
      <button disabled={@table.selected.is_empty()} on.click={remove_selected()}>
        "Remove selected"
      </button>
    }

    view cell(line, field) {
      splice = job.joint.splices.get(line.slot) else return
      match field {
        "from" => <StrandName end={splice.left}/>
        "to" => <StrandName end={splice.right}/>
        "status" => <span class="badge {words.tone(job.statuses[line.slot])}">{line.status}</span>
        else => "{@table.cell_text(line, field)}"
      }
    }
  </DataTable>
}
