// How the page names strands, slots and losses.
import ./rules/cable { End }
import ./rules/color_code { Pair }
import ./rules/joint { Joint }
import ./rules/route { Decibels }
import ./rules/splice { Slot }

// Splicers show two places, so the third is written only if it's needed.
pub fn figure(loss: Decibels) -> Text {
  text = loss.text()
  text.strip_suffix("0") else text
}

expect figure(0.1) == "0.10" and figure(0.042) == "0.042" and figure(0) == "0.00"

pub fn decibels(loss: Decibels) -> Text { "{figure(loss)} dB" }

pub fn place(slot: Slot) -> Text { "tray {slot.tray}, slot {slot.position}" }

pub fn colors(pair: Pair) -> Text {
  "{pair.tube.label} tube, {pair.strand.label} strand".lower_ascii()
}

pub fn numbered(joint: Joint, end: End) -> Text {
  "{joint.cables.get(end.cable)?.name else "Strand"} #{end.number}"
}

pub fn strand(joint: Joint, end: End) -> Text {
  pair = joint.colors_of(end) else return numbered(joint, end)
  "{numbered(joint, end)} ({colors(pair)})"
}
