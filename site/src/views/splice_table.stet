// Every splice, in a table where they can be selected, and then removed or given another route.
import fields
import extra/data_table { DataTable, column }
import ../changes
import ../job
import ../other_tabs
import ../rules/splice { Slot }
import ../slot_summary { Summary, summaries, summary_of }
import ../words
import ./reroute_dialog { RerouteDialog }
import ./status_badge { StatusBadge }
import ./strand_name { StrandName }

// A tick goes by the `id`, so it's dropped when its splice leaves the slot or changes a strand.
data Row { id: Text, slot: Slot, place: Text, route: Text, from: Text, to: Text, status: Text }
Row is fields.Fields

fn row_for(summary: Summary) -> Row {
  Summary { slot, left, right, .. } = summary
  place = "Tray {slot.tray}, slot {slot.position}"
  kind = if summary.kind == :existing { "existing" } else { "planned" }
  Row {
    id: "{job.serial} {place} {kind} {left.cable}#{left.number} {right.cable}#{right.number}",
    slot,
    place,
    route: summary.caption(),
    from: words.strand(job.joint, left),
    to: words.strand(job.joint, right),
    status: summary.label,
  }
}

pub view SpliceTable() {
  live columns = [
    column("place", "Place", sortable: false),
    column("route", "Route", filter: true),
    column("from", "From (tube / strand)", sortable: false, cell_class: "wrap"),
    column("to", "To (tube / strand)", sortable: false, cell_class: "wrap"),
    column("status", "Status", filter: true, cell_class: "card-top"),
  ]
  live rows = summaries().map(summary => row_for(summary))
  live table = data_table.table(@rows, row => row.id, @columns, selectable: true)
  var rerouting: List<Slot>? = none

  fn selected_slots() -> List<Slot> { @table.selected_rows().map(row => row.slot) }

  fn finish_rerouting() {
    @rerouting = none
    @table.clear_selection()
  }

  fn remove_selected() {
    if not other_tabs.is_up_to_date() { return }
    slots = selected_slots()
    summary = "Removed {slots.size.with_noun("splice", "splices")}"
    changes.make_or_warn(summary, joint => {
      for slot in slots {
        if joint.existing.has(slot) { joint.remove_existing(slot) } else { joint.unplan(slot) }
      }
    })

    @table.clear_selection()
  }

  <DataTable table={@table} label="Splices">
    view buttons() {
      <div class="row">
        <button disabled={@table.selected.is_empty()} on.click={@rerouting = selected_slots()}>
          "Change route"
        </button>
        <button disabled={@table.selected.is_empty()} on.click={remove_selected()}>
          "Remove selected"
        </button>
      </div>
    }

    view cell(row, field) {
      summary = summary_of(row.slot) else return
      match field {
        "from" => <StrandName end={summary.left}/>
        "to" => <StrandName end={summary.right}/>
        "status" => <StatusBadge summary={summary}/>
        else => "{@table.cell_text(row, field)}"
      }
    }
  </DataTable>
  if @rerouting is some(slots) {
    <RerouteDialog slots={slots} on.change={finish_rerouting()} on.close={@rerouting = none}/>
  }
}
