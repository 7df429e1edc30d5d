// Tells the player of a save that's damaged as the page opens, or that can't be written.
import widgets/toasts
import ../wording
import ./draft_store
import ./entry_store
import ./older/store as older
import ./progress

// Each message replaces the last, so the order decides which of them the player sees.
pub task check_on_opening {
  entry_store.check()
  older.check_progress(older.last_town)
  older.check_shelf(progress.last_choice)
  draft_store.check()
}

// This isn't a `notice`, since it lasts until a save succeeds or the player puts it away.
pub task warn_of_failure {
  run while entry_store.has_failed or draft_store.has_failed or older.has_failed

  _ = await toasts.show_with_button(wording.not_saved, "Dismiss", kind: :error, duration: 0s)
}
