// Saved joints that can't be read, which are kept until the technician discards them.
import browser

// An unreadable joint stays under "job" until the next save. The slot then moves it to
// "job.unread", or to "job.unread.2" and so on.
fn keys(is_job_unreadable: Bool) -> List<Text> {
  Storage.keys(:unsent)
    .filter(key => key.starts_with("job.unread") or (key == "job" and is_job_unreadable))
}

pub var texts: List<Text> = []

pub fn look_again(is_job_unreadable: Bool) {
  @texts = Set.of(keys(is_job_unreadable).filter_map(key => Storage.get(:unsent, key))).keys()
}

pub fn download(text: Str) { Files.download(File([text], "Unreadable joint.txt")) }

// It goes by the text and not the key, which may hold something else by the time of the yes.
pub fn discard(text: Str, is_job_unreadable: Bool) {
  for key in keys(is_job_unreadable) {
    if Storage.get(:unsent, key) == text { _ = Storage.set(:unsent, key, none) }
  }
}
