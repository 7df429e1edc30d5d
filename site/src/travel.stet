// Going from one town to another, or to the workshop.
import ./game
import ./hinting
import ./made_town { MadeTown }
import ./moves
import ./place { Place }
import ./saves/progress
import ./weather

pub fn go_to(destination: Place) {
  enter(destination)
  progress.save_last_place(destination)
}

// Unlike `go_to`, this doesn't count as a choice for a reload.
pub fn enter(destination: Place) {
  weather.stop()
  moves.cancel_stroke()
  hinting.forget_all()
  game.open(destination)
}

pub fn remove_town(made: MadeTown) {
  if game.place == :made(made) { go_to(:numbered(1)) }
  progress.remove(made)
}
