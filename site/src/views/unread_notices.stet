// A notice for each saved joint that can't be read.
import ../unread

pub view UnreadNotices() {
  for text in unread.texts {
    <div class="unread call tone-danger">
      <p role="alert">
        <strong>"A joint that was saved in this browser can't be read. "</strong>
        "Its text is kept until you discard it."
      </p>
      <button on.click={unread.download(text)}>"Download it"</button>
      <button on.click={unread.ask_to_discard(text)}>"Discard it"</button>
    </div>
  }
}
