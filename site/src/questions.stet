// The questions that come before a step that could lose work, or leave a live strand unprotected.
import widgets/dialog
import ./job
import ./notices
import ./rules/cable { End }
import ./rules/splice { Slot }
import ./words

// Asks about the joint as it is now. A yes doesn't count if another tab has changed it meanwhile.
pub fn confirm(question: Str, detail: Str, accept: Str) -> Bool {
  claim if result { dialog.confirm returned true }

  asked_about = copy job.joint
  is_sure = await dialog.confirm(question, detail: detail, accept: accept, is_destructive: true)
  if not is_sure or job.joint == asked_about { return is_sure }
  notices.warn(words.changed_elsewhere)
  false
}

pub fn confirm_dark(ends: [End]) -> Bool {
  claim if result and not ends.is_empty() { dialog.confirm returned true }

  paired = job.joint.paired_among(ends)
  name = match ends {
    [] => return true
    [only] => words.strand(job.joint, only)
    [one, other] if not paired.is_empty() =>
      "{words.strand(job.joint, one)} and {words.strand(job.joint, other)}"
    else => "{ends.size} live strands"
  }

  var detail = "The guide will offer a dark strand for cutting. Test for light first."
  if not paired.is_empty() {
    detail.add(
      " An existing splice's strands go dark together, so that covers {words.by_cable(job.joint, paired)}."
    )
  }

  await confirm("Mark {name} dark?", detail, "Yes, mark dark")
}

pub fn confirm_out_of_service(slots: [Slot]) -> Bool {
  claim if result and not slots.is_empty() { dialog.confirm returned true }

  name = match slots {
    [] => return true
    [only] => words.place(only)
    else => "{slots.size} splices"
  }

  detail =
    "The guide may offer a splice for cutting once it's out of service. Test for light first."
  await confirm("Take {name} out of service?", detail, "Yes, take out of service")
}
