// What the browser remembers between visits.
import json
import storage
import ./atlas { TownNumber }
import ./grid { Gutter }
import ./notice
import ./plan { Plan }
import ./salvage { salvage }
import ./save { Progress, Visit, read_whole }
import ./wording

const key = "progress"

live saved =
  storage.slot(key, Progress {}, from_text: read_save, on.outside_change: check_save(last_town()))

// A damaged save that there was no room to mend.
var unmended: Text? = none

fn read_save(text: Str) -> Progress? { read_whole<Progress>(text) else salvage(text) }

task check_on_opening { check_save(last_town()) }

// Puts a damaged save aside, and saves what's left of it, so that the player is only told once.
fn check_save(opened: TownNumber) {
  text = Storage.get(:local, key) else return
  whole = read_whole<Progress>(text)
  var kept = copy whole else salvage(text)
  kept.check_town(opened)
  if whole == kept or text == @unmended { return }

  // The slot wouldn't write a value that it has already.
  is_mended =
    Storage.set(:local, "{key}.unread", text) and Storage.set(:local, key, json.encode(kept))
  @unmended = if is_mended { none } else { text }
  notice.show(wording.damage(kept == Progress {}), kind: :warning, duration: 0s)
}

pub fn last_town() -> TownNumber { @saved.value.last_town }

pub fn gutters_in(town: TownNumber) -> List<Gutter> {
  @saved.value.visits.get(town)?.gutters else []
}

pub fn best_in(town: TownNumber) -> Size? { (try @saved.value.visits.get(town)).best }

pub fn best_gutters_in(town: TownNumber) -> List<Gutter> {
  @saved.value.visits.get(town)?.best_gutters else []
}

pub fn visited() -> List<TownNumber> { @saved.value.visits.keys() }

pub fn solved() -> List<TownNumber> { visited().filter(town => best_in(town) is not none) }

pub fn save_last_town(town: TownNumber) {
  check_save(town)
  @saved.change(it => it.last_town = town)
}

pub fn save_gutters(town: TownNumber, gutters: [Gutter]) {
  @saved.change(it => it.visits.get_or_insert(town, Visit {}).gutters = gutters)
}

pub fn save_win(town: TownNumber, won: Plan) {
  @saved.change(it => it.visits.get_or_insert(town, Visit {}).record_win(won))
}
