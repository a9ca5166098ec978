// A notice for each saved joint that can't be read.
import ../job
import ../other_tabs
import ../questions
import ../unread

pub view UnreadNotices() {
  for text in unread.texts {
    <div class="unread call tone-danger">
      <p role="alert">
        <strong>"A joint that was saved in this browser can't be read. "</strong>
        "Its text is kept until you discard it."
      </p>
      <button on.click={unread.download(text)}>"Download it"</button>
      <button on.click={ask_to_discard(text)}>"Discard it"</button>
    </div>
  }
}

action ask_to_discard(text: Text) {
  skip if running

  detail = "It may be the only copy of its readings. To keep them, download it first."
  if await questions.confirm("Discard the joint that can't be read?", detail, "Yes, discard it") {
    unread.discard(text, job.is_unreadable)
    other_tabs.catch_up()
  }
}
