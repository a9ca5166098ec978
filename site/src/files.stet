// Moves a joint in and out of the browser.
import browser
import csv
import json
import widgets/toasts
import ./changes
import ./example { example_joint }
import ./job
import ./questions
import ./rules/cable { End }
import ./rules/joint { Joint }
import ./rules/joint_file { read_joint }
import ./screens
import ./slot_summary { Summary, summaries, summary_of_opened }
import ./words

fn confirm_close() -> Bool {
  if job.joint == Joint() or job.joint == example_joint() { return true }
  detail = "This browser keeps one joint at a time. To keep this one, save it to a file first."
  await questions.confirm("Close {words.title(job.joint)}?", detail, "Close it")
}

pub action open_joint(joint: Joint, is_example: Bool = false) {
  skip if running

  if not await confirm_close() { return }
  screens.show(if joint.splices.is_empty() { :cables } else { :splice })
  changes.open(joint, is_example: is_example)
}

pub action open_file(file: File) {
  queue if running

  text = (await Files.read_text(file)) else ""
  joint = read_joint(text) catch flaw {
    toasts.show(words.unopened(flaw), kind: :error)
    return
  }

  open_joint(joint)
}

pub fn download_joint() {
  // The file opens again, or the page says why it won't.
  claim read_joint returned _ or (read_joint failed _ and toasts.show called)

  text = json.encode(job.joint)
  Files.download(File([text], "{words.title(job.joint)}.json"))
  _ = read_joint(text) catch flaw {
    warning = "That file won't open again, since {words.flaw(flaw)}. Print the diagram before you close this joint."
    toasts.show(warning, kind: :error, duration: 0s)
  }
}

const headings: List<Text> = [
  "Tray", "Slot", "Route", "From cable", "From number", "From tube", "From strand", "To cable",
  "To number", "To tube", "To strand", "Loss (dB)", "Status", "Over allowance", "History",
]

pub fn download_sheet() {
  var sheet = csv.Writer.for_people(',')
  sheet.write_row(headings)
  for summary in summaries() { sheet.write_row(cells_of(summary)) }
  for record in job.joint.opened { sheet.write_row(cells_of(summary_of_opened(record))) }

  // The mark at the start tells Excel that the file is UTF-8.
  Files.download(File(["\u{feff}{sheet.take_text()}"], "{words.title(job.joint)}.csv"))
}

fn cells_of(summary: Summary) -> List<Text> {
  place: List<Text> = ["{summary.slot.tray}", "{summary.slot.position}", summary.route else ""]
  outcome: List<Text> = [
    summary.loss.map(loss => words.figure(loss)) else "",
    summary.label,
    summary.is_over().map(is_over => if is_over { "Yes" } else { "No" }) else "",
    summary.history().map(entry => words.event(job.joint, entry)).join(". "),
  ]

  place + end_cells(summary.left) + end_cells(summary.right) + outcome
}

fn end_cells(end: End) -> List<Text> {
  pair = job.joint.colors_of(end) else panic("a splice's strands are always in their cables")
  [job.joint.cables[end.cable].name, "{end.number}", pair.tube.label, pair.strand.label]
}
