import ../slot_summary { Summary }

pub view StatusBadge(summary: Summary) {
  if summary.kind == :existing {
    <span class="badge existing tone-{summary.tone}">{summary.label}</span>
  } else {
    <span class="badge {summary.tone}">{summary.label}</span>
  }
}
