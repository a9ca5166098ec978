// Saved joints that can't be read, which are kept until the technician discards them.
import browser
import storage
import ./job
import ./questions

// An unreadable joint stays under "job" until the next save. The slot then moves it to
// "job.unread", or to "job.unread.2" and so on.
fn keys() -> List<Text> {
  Storage.keys(:unsent)
    .filter(key => key.starts_with("job.unread") or (key == "job" and job.is_unreadable))
}

pub var texts: List<Text> = []

task look_on_opening { look_again() }

live other_tabs = storage.watch("job", on.outside_change: job.catch_up())

pub fn look_again() {
  @texts = Set.of(keys().filter_map(key => Storage.get(:unsent, key))).keys()
}

pub fn download(text: Str) { Files.download(File([text], "Unreadable joint.txt")) }

pub action ask_to_discard(text: Text) {
  skip if running

  detail = "It may be the only copy of its readings. To keep them, download it first."
  if await questions.confirm("Discard the joint that can't be read?", detail, "Yes, discard it") {
    discard(text)
  }
}

// It goes by the text and not the key, which may hold something else by the time of the yes.
pub fn discard(text: Str) {
  for key in keys() {
    if Storage.get(:unsent, key) == text { _ = Storage.set(:unsent, key, none) }
  }

  job.catch_up()
}
