// Tells the player one thing at a time, since a pile of toasts would hide the board.
import widgets/toasts

// Only a toast that has a button goes away when its caller is stopped.
pub action show(text: Text, kind: toasts.Kind = :info, duration: Duration = 5s) {
  restart if running

  _ = await toasts.show_with_button(text, "OK", kind: kind, duration: duration)
}
