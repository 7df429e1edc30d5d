// What the browser remembers between visits.
import json
import storage
import ./atlas { TownNumber }
import ./grid { Gutter }
import ./notice
import ./salvage { salvage }
import ./save { Progress, Visit, read_whole }
import ./wording

const key = "progress"

live saved = storage.slot(key, Progress {}, from_text: read_save, on.outside_change: check_save())

fn read_save(text: Str) -> Progress? { read_whole(text) else salvage(text) }

task check_on_opening { check_save() }

// Puts a damaged save aside, and saves what was salvaged, so that the player is only told once.
fn check_save() {
  text = Storage.get(:local, key) else return
  if read_whole(text) is not none { return }

  // The slot wouldn't write a value that it has already.
  if Storage.set(:local, "{key}.unread", text) {
    _ = Storage.set(:local, key, json.encode(@saved.value))
  }

  notice.show(wording.damage(@saved.value == Progress {}), kind: :warning, duration: 0s)
}

pub fn last_town() -> TownNumber { @saved.value.last_town }

pub fn gutters_in(town: TownNumber) -> List<Gutter> {
  @saved.value.visits.get(town)?.gutters else []
}

pub fn best_in(town: TownNumber) -> Size? { (try @saved.value.visits.get(town)).best }

pub fn visited() -> List<TownNumber> { @saved.value.visits.keys() }

pub fn solved() -> List<TownNumber> { visited().filter(town => best_in(town) is not none) }

pub fn save_last_town(town: TownNumber) { @saved.change(it => it.last_town = town) }

pub fn save_gutters(town: TownNumber, gutters: [Gutter]) {
  @saved.change(it => it.visits.get_or_insert(town, Visit {}).gutters = gutters)
}

pub fn save_win(town: TownNumber, lengths: Size) {
  @saved.change(it => {
    edit visit = it.visits.get_or_insert(town, Visit {})
    visit.best = min(lengths, visit.best else lengths)
  })
}
