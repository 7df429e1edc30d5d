// What the browser remembers between visits.
import json { Json }
import storage
import ./atlas { TownNumber }
import ./grid { Gutter }

// `best` is the fewest lengths that the town has been solved with.
data Visit { gutters: List<Gutter> = [], best: Size? = none }
Visit is Json

data Progress { last_town: TownNumber = 1, visits: Map<TownNumber, Visit> = Map() }
Progress is Json

live saved = storage.slot("progress", Progress {})

pub fn last_town() -> TownNumber { @saved.value.last_town }

pub fn gutters_in(town: TownNumber) -> List<Gutter> {
  @saved.value.visits.get(town)?.gutters else []
}

pub fn best_in(town: TownNumber) -> Size? { (try @saved.value.visits.get(town)).best }

pub fn visited() -> List<TownNumber> { @saved.value.visits.keys() }

pub fn solved() -> List<TownNumber> { visited().filter(town => best_in(town) is not none) }

pub fn save_last_town(town: TownNumber) { @saved.change(it => it.last_town = town) }

pub fn save_gutters(town: TownNumber, gutters: [Gutter]) {
  @saved.change(it => it.visits.get_or_insert(town, Visit {}).gutters = gutters)
}

pub fn save_win(town: TownNumber, lengths: Size) {
  @saved.change(it => {
    edit visit = it.visits.get_or_insert(town, Visit {})
    visit.best = min(lengths, visit.best else lengths)
  })
}
