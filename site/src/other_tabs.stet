// Keeps this tab in step with what the others save.
import ./game
import ./saves/progress
import ./travel

pub task follow_work {
  restart on game.saved_work

  if game.saved_work != game.work { game.load_work() }
}

// The tab that removed the town has made the latest choice, so this doesn't save another.
pub task leave_removed_town {
  restart on progress.is_removed(game.place)

  if progress.is_removed(game.place) { travel.enter(:numbered(1)) }
}
