// What's saved of a game.
import json { Json }
import ./atlas { TownNumber }
import ./grid { Gutter }

// `best` is the fewest lengths that the town has been solved with.
pub data Visit { gutters: List<Gutter> = [], best: Size? = none }
pub Visit is Json

pub data Progress { last_town: TownNumber = 1, visits: Map<TownNumber, Visit> = Map() }
pub Progress is Json

// Returns none if any piece can't be read. That includes an unknown name, since a damaged one would
// otherwise be skipped without a word, with all that's under it.
pub fn read_whole(text: Str) -> Progress? {
  json.decode_saved<Progress>(text) catch _ { return none }
}
