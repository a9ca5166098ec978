// The notices that follow a press.
import widgets/toasts

pub fn warn(problem: Text?) {
  if problem is some(text) { toasts.show(text, kind: :error) }
}

// A routine notice takes the last one's place. Only a toast that has a button can be taken back.
pub action announce(text: Text, duration: Duration) {
  restart if running

  _ = await toasts.show_with_button(text, "OK", duration: duration)
}
