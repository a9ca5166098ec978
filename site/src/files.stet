// Moves a joint in and out of the browser.
import browser
import csv
import json
import widgets/toasts
import ./changes
import ./example { example_joint }
import ./job
import ./questions
import ./rules/budget { budget_of }
import ./rules/cable { End }
import ./rules/joint { Joint }
import ./rules/joint_file { read_joint }
import ./rules/splice { Existing, Slot }
import ./screens
import ./words

fn confirm_close() -> Bool {
  if job.joint == Joint() or job.joint == example_joint() { return true }
  detail = "This browser keeps one joint at a time. To keep this one, save it to a file first."
  await questions.confirm("Close {words.title(job.joint)}?", detail, "Close it")
}

pub action open_joint(joint: Joint, is_example: Bool = false) {
  skip if running

  if not await confirm_close() { return }
  screens.show(if joint.splices.is_empty() { :cables } else { :splice })
  changes.open(joint, is_example: is_example)
}

pub action open_file(file: File) {
  queue if running

  text = (await Files.read_text(file)) else ""
  joint = read_joint(text) catch flaw {
    toasts.show(words.unopened(flaw), kind: :error)
    return
  }

  open_joint(joint)
}

pub fn download_joint() {
  // The file opens again, or the page says why it won't.
  claim read_joint returned _ or (read_joint failed _ and toasts.show called)

  text = json.encode(job.joint)
  Files.download(File([text], "{words.title(job.joint)}.json"))
  _ = read_joint(text) catch flaw {
    warning = "That file won't open again, since {words.flaw(flaw)}. Print the diagram before you close this joint."
    toasts.show(warning, kind: :error, duration: 0s)
  }
}

const headings: List<Text> = [
  "Tray", "Slot", "Route", "From cable", "From number", "From tube", "From strand", "To cable",
  "To number", "To tube", "To strand", "Loss (dB)", "Status", "Over allowance", "History",
]

pub fn download_sheet() {
  var sheet = csv.Writer.for_people(',')
  sheet.write_row(headings)
  for slot in job.joint.filled_slots() {
    sheet.write_row(match job.joint.existing.get(slot) {
      some(splice) => existing_cells(slot, splice, words.existing_status(job.joint, slot))
      none => splice_cells(slot)
    })
  }

  for record in job.joint.opened {
    sheet.write_row(existing_cells(record.slot, record.splice, "Opened"))
  }

  // The mark at the start tells Excel that the file is UTF-8.
  Files.download(File(["\u{feff}{sheet.take_text()}"], "{words.title(job.joint)}.csv"))
}

fn splice_cells(slot: Slot) -> List<Text> {
  splice = job.joint.splices[slot]
  place: List<Text> = ["{slot.tray}", "{slot.position}", job.joint.routes[splice.route].name]
  outcome: List<Text> = [
    splice.loss.map(loss => words.figure(loss)) else "",
    job.statuses[slot].label,
    if budget_of(job.joint, slot).is_over() { "Yes" } else { "No" },
    splice.log.map(entry => words.event(job.joint, entry)).join(". "),
  ]

  place + end_cells(splice.left) + end_cells(splice.right) + outcome
}

// It has no route, loss, allowance or history.
fn existing_cells(slot: Slot, splice: Existing, status: Str) -> List<Text> {
  place: List<Text> = ["{slot.tray}", "{slot.position}", ""]
  outcome: List<Text> = ["", status, "", ""]
  place + end_cells(splice.left) + end_cells(splice.right) + outcome
}

fn end_cells(end: End) -> List<Text> {
  pair = job.joint.colors_of(end) else panic("a splice's strands are always in their cables")
  [job.joint.cables[end.cable].name, "{end.number}", pair.tube.label, pair.strand.label]
}
