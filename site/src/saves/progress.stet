// What the browser remembers between visits. Moves, wins and new towns are saved as entries. The
// visits in `progress` and `made_towns` are those that older pages saved, and entries add to them.
import json
import storage
import widgets/toasts
import ../atlas { TownNumber }
import ./damage { mend }
import ../draft { Draft }
import ./entries { Choice, Entries, TownId }
import ./entry_store
import ../grid { Gutter }
import ../made_town { MadeTown }
import ../place { Place }
import ../plan { Plan }
import ./salvage { read_whole, salvage_sketch }
import ./older/forms { Progress, Shelf }
import ./town_record { TownRecord }
import ./older/rescue { salvage_progress, salvage_shelf }
import ../sketch { Sketch, sketch_of }
import ../town { Town }
import ../town_code { code_of, town_in }
import ../wording

const key = "progress"
const shelf_key = "made_towns"
const draft_key = "draft"

live saved = storage.slot(
  key,
  Progress {},
  from_text: read_save,
  shows_notice: false,
  on.outside_change: check_save(last_town()),
)

live shelf = storage.slot(
  shelf_key,
  Shelf {},
  from_text: read_shelf,
  shows_notice: false,
  on.outside_change: check_shelf(last_choice()),
)

live drafted = storage.slot(
  draft_key,
  sketch_of(Draft()),
  from_text: read_sketch,
  shows_notice: false,
  on.outside_change: check_draft(),
)

fn read_save(text: Str) -> Progress? { read_whole<Progress>(text) else salvage_progress(text) }

fn read_shelf(text: Str) -> Shelf? { read_whole<Shelf>(text) else salvage_shelf(text) }

fn read_sketch(text: Str) -> Sketch? { read_whole<Sketch>(text) else salvage_sketch(text) }

// This isn't a `notice`, since it lasts until a save succeeds or the player puts it away.
task warn_of_failure {
  run while @saved.has_failed or @shelf.has_failed or @drafted.has_failed or entry_store.has_failed

  _ = await toasts.show_with_button(wording.not_saved, "Dismiss", kind: :error, duration: 0s)
}

task check_on_opening {
  check_save(last_town())
  check_shelf(last_choice())
  check_draft()
}

fn check_save(opened: TownNumber) {
  text = Storage.get(:local, key) else return
  whole = read_whole<Progress>(text)
  var kept = copy whole else salvage_progress(text)
  kept.check_town(opened)
  if whole != kept {
    mend(key, text, json.encode(kept), is_all_lost: kept == Progress {} and not has_other_saves())
  }
}

fn check_shelf(opened: Choice) {
  text = Storage.get(:local, shelf_key) else return
  whole = read_whole<Shelf>(text)
  var kept = copy whole else salvage_shelf(text)
  kept.check(opened)
  if whole != kept { mend(shelf_key, text, json.encode(kept)) }
}

fn check_draft() {
  text = Storage.get(:local, draft_key) else return
  whole = read_whole<Sketch>(text)
  kept = sketch_of((copy whole else salvage_sketch(text)).draft())
  if whole != kept { damage.report(draft_key, text) }
}

// Inventing a town takes a while, so its entries are only checked against it while it's open.
pub fn check_entries(place: Place, town: Town) {
  id = id_of(place) else return
  for entry, text in entry_store.current.impossible_in(id, town) {
    damage.report(entry.name(), text)
  }
}

fn has_other_saves() -> Bool {
  not @made_codes.is_empty() or entry_store.current.has_towns() or saved_draft() != Draft()
}

fn last_choice() -> Choice { entry_store.current.last_choice(@shelf.value.last) }

fn last_town() -> TownNumber { @saved.value.last_town }

pub fn last_place() -> Place {
  match last_choice() {
    :made(code) if @made_codes.has(code) and town_in(code) is some(made) => :made(made)
    :workshop => :workshop
    else => :numbered(last_town())
  }
}

fn id_of(place: Place) -> TownId? {
  match place {
    :numbered(number) => :numbered(number)
    :made(made) => :made(code_of(made))
    :workshop => none
  }
}

fn older_record_of(id: TownId) -> TownRecord {
  visit = match id {
    :numbered(number) => @saved.value.visits.get(number) else return TownRecord {}
    :made(code) => @shelf.value.visits.get(code) else return TownRecord {}
  }

  TownRecord { gutters: visit.gutters, wins: [visit.best_gutters] }
}

fn older_scores() -> Map<TownId, Size?> {
  var found = Map<TownId, Size?>()
  for number, visit in @saved.value.visits { found[:numbered(number)] = visit.best }
  for code, visit in @shelf.value.visits { found[:made(code)] = visit.best }
  found
}

pub fn record_of(place: Place) -> TownRecord {
  id = id_of(place) else return TownRecord {}
  entry_store.current.record_of(id, older_record_of(id))
}

live scores = entry_store.current.scores(older_scores())

pub fn score_in(place: Place) -> Size? { @scores.get(try id_of(place)) else none }

pub fn visited() -> List<TownNumber> {
  @scores.filter_map((id, _) => if id is :numbered(number) { some(number) } else { none })
}

pub fn solved() -> List<TownNumber> {
  visited().filter(number => score_in(:numbered(number)) is not none)
}

live made_codes = entry_store.current.made_codes(@shelf.value.visits.keys())
pub live made_towns = @made_codes.filter_map(code => town_in(code))

pub fn is_removed(place: Place) -> Bool {
  place is :made(made) and not @made_codes.has(code_of(made))
}

// A tab that was frozen may not have heard of a change to the older saves.
fn catch_up() {
  @saved.read_again()
  @shelf.read_again()
}

pub fn remove(made: MadeTown) {
  code = code_of(made)
  catch_up()
  if @shelf.value.visits.has(code) { @shelf.change(it => it.remove(code)) }
  entry_store.change(it => it.remove(code))
}

pub fn save_last_place(place: Place) {
  match place {
    :numbered(number) => {
      check_save(number)
      @saved.change(it => it.last_town = number)
      entry_store.change(it => it.choose(:numbered))
    }
    :made(made) => {
      code = code_of(made)
      catch_up()
      check_shelf(:made(code))
      is_shelved = @shelf.value.visits.has(code)
      entry_store.change(it => if is_shelved { it.choose(:made(code)) } else { it.open(code) })
    }
    :workshop => entry_store.change(it => it.choose(:workshop))
  }
}

// A late move in a made town saves nothing, if another tab has just removed it.
fn change_town(place: Place, change: fn(edit Entries, TownId)) {
  id = id_of(place) else panic("the workshop has a draft, and no entries")
  catch_up()
  is_shelved = id is :made(code) and @shelf.value.visits.has(code)
  entry_store.change(it => {
    if id is :made(code) and not is_shelved and not it.texts.has(:listing(code)) { return }
    change(edit it, id)
  })
}

pub fn save_gutters(place: Place, gutters: [Gutter]) {
  change_town(place, (saves, id) => saves.save_gutters(id, gutters))
}

pub fn save_win(place: Place, won: Plan) {
  change_town(place, (saves, id) => saves.save_win(id, won))
}

pub fn saved_draft() -> Draft { @drafted.value.draft() }

pub fn save_draft(draft: Draft) { @drafted.set(sketch_of(draft)) }
