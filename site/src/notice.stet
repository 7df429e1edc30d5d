// Tells the player one thing at a time, since a pile of toasts would hide the board.
import widgets/toasts

// Whether the latest notice stays until the player puts it away.
var is_lasting = false

// Only a toast that has a button goes away when its caller is stopped.
pub action show(text: Text, kind: toasts.Kind = :info, duration: Duration = 5s) {
  restart if running

  @is_lasting = duration == 0s
  _ = await toasts.show_with_button(text, "OK", kind: kind, duration: duration)
}

// Takes away a notice that would soon have gone by itself, such as a refusal.
pub fn withdraw() {
  if not @is_lasting { show.stop() }
}
