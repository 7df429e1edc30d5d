// Keeps the older pages' saves, and gives what they hold in today's terms. No move or win is added
// to them. They're only written to mend them, to remove a made town, and to save the last numbered
// town, which has never had another key.
import json
import storage
import ../../atlas { TownNumber }
import ../../draft { Draft }
import ../damage
import ../draft_store
import ../entries { Choice, TownId }
import ../entry_store
import ../salvage { read_or_salvage }
import ../town_record { TownRecord }
import ./forms { Progress, Shelf }
import ./rescue { salvage_progress, salvage_shelf }

const progress_key = "progress"
const shelf_key = "made_towns"

live progress = storage.slot(
  progress_key,
  Progress {},
  from_text: text => read_or_salvage(text, salvage_progress),
  shows_notice: false,
  on.outside_change: check_progress(@last_town),
)

live shelf = storage.slot(
  shelf_key,
  Shelf {},
  from_text: text => read_or_salvage(text, salvage_shelf),
  shows_notice: false,
  on.outside_change: check_shelf(entry_store.current.last_choice(@last_choice)),
)

pub live last_town: TownNumber = @progress.value.last_town
pub live last_choice: Choice = @shelf.value.last
pub live made_codes = @shelf.value.visits.keys()
pub live has_failed = @progress.has_failed or @shelf.has_failed

pub fn scores() -> Map<TownId, Size?> {
  var found = Map<TownId, Size?>()
  for number, visit in @progress.value.visits { found[:numbered(number)] = visit.best }
  for code, visit in @shelf.value.visits { found[:made(code)] = visit.best }
  found
}

pub fn record_of(id: TownId) -> TownRecord {
  visit = match id {
    :numbered(number) => @progress.value.visits.get(number) else return TownRecord {}
    :made(code) => @shelf.value.visits.get(code) else return TownRecord {}
  }

  TownRecord { gutters: visit.gutters, wins: [visit.best_gutters] }
}

pub fn read_again() {
  @progress.read_again()
  @shelf.read_again()
}

pub fn save_last_town(number: TownNumber) { @progress.change(it => it.last_town = number) }

pub fn remove(code: Str) {
  if @made_codes.has(code) { @shelf.change(it => it.remove(code)) }
}

pub fn check_progress(opened: TownNumber) {
  found = damage.find(progress_key, salvage_progress, it => it.check_town(opened))
  (text, kept) = found else return
  is_all_lost = kept == Progress {} and not has_other_saves()
  damage.mend(progress_key, text, json.encode(kept), is_all_lost: is_all_lost)
}

fn has_other_saves() -> Bool {
  not @made_codes.is_empty() or entry_store.current.has_towns() or draft_store.current != Draft()
}

pub fn check_shelf(opened: Choice) {
  found = damage.find(shelf_key, salvage_shelf, it => it.check(opened))
  if found is some((text, kept)) { damage.mend(shelf_key, text, json.encode(kept)) }
}
