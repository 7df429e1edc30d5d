// What the browser remembers between visits.
import json
import storage
import widgets/toasts
import ./atlas { TownNumber }
import ./damage { mend }
import ./draft { Draft }
import ./entry_store
import ./grid { Gutter }
import ./made_town { MadeTown }
import ./place { Place }
import ./plan { Plan }
import ./salvage { salvage, salvage_shelf, salvage_sketch }
import ./save { Progress, Visit, read_whole }
import ./shelf { Choice, Shelf }
import ./sketch { Sketch, sketch_of }
import ./town_code { code_of, town_in }
import ./wording

const key = "progress"
const shelf_key = "made_towns"
const draft_key = "draft"

live saved = storage.slot(
  key,
  Progress {},
  from_text: read_save,
  shows_notice: false,
  on.outside_change: check_save(last_town()),
)

live shelf = storage.slot(
  shelf_key,
  Shelf {},
  from_text: read_shelf,
  shows_notice: false,
  on.outside_change: check_shelf(last_choice()),
)

live drafted = storage.slot(
  draft_key,
  sketch_of(Draft()),
  from_text: read_sketch,
  shows_notice: false,
  on.outside_change: check_draft(),
)

fn read_save(text: Str) -> Progress? { read_whole<Progress>(text) else salvage(text) }

fn read_shelf(text: Str) -> Shelf? { read_whole<Shelf>(text) else salvage_shelf(text) }

fn read_sketch(text: Str) -> Sketch? { read_whole<Sketch>(text) else salvage_sketch(text) }

// This isn't a `notice`, since it lasts until a save succeeds or the player puts it away.
task warn_of_failure {
  run while @saved.has_failed or @shelf.has_failed or @drafted.has_failed or entry_store.has_failed

  _ = await toasts.show_with_button(wording.not_saved, "Dismiss", kind: :error, duration: 0s)
}

task check_on_opening {
  check_save(last_town())
  check_shelf(last_choice())
  check_draft()
}

fn check_save(opened: TownNumber) {
  text = Storage.get(:local, key) else return
  whole = read_whole<Progress>(text)
  var kept = copy whole else salvage(text)
  kept.check_town(opened)
  if whole != kept {
    mend(key, text, json.encode(kept), is_all_lost: kept == Progress {} and not has_made_anything())
  }
}

fn check_shelf(opened: Choice) {
  text = Storage.get(:local, shelf_key) else return
  whole = read_whole<Shelf>(text)
  var kept = copy whole else salvage_shelf(text)
  kept.check(opened)
  if whole != kept { mend(shelf_key, text, json.encode(kept)) }
}

fn check_draft() {
  text = Storage.get(:local, draft_key) else return
  whole = read_whole<Sketch>(text)
  kept = sketch_of((copy whole else salvage_sketch(text)).draft())
  if whole != kept { mend(draft_key, text, json.encode(kept)) }
}

fn has_made_anything() -> Bool { not @made_codes.is_empty() or saved_draft() != Draft() }

fn last_choice() -> Choice { entry_store.current.last_choice() else @shelf.value.last }

fn last_town() -> TownNumber { @saved.value.last_town }

pub fn last_place() -> Place {
  match last_choice() {
    :made(code) if @made_codes.has(code) and town_in(code) is some(made) => :made(made)
    :workshop => :workshop
    else => :numbered(last_town())
  }
}

fn visit_to(place: Place) -> Visit? {
  match place {
    :numbered(number) => @saved.value.visits.get(number)
    :made(made) => @shelf.value.visits.get(code_of(made))
    :workshop => none
  }
}

pub fn gutters_in(place: Place) -> List<Gutter> { visit_to(place)?.gutters else [] }

pub fn best_in(place: Place) -> Size? { (try visit_to(place)).best }

pub fn best_gutters_in(place: Place) -> List<Gutter> { visit_to(place)?.best_gutters else [] }

pub fn visited() -> List<TownNumber> { @saved.value.visits.keys() }

pub fn solved() -> List<TownNumber> {
  visited().filter(number => best_in(:numbered(number)) is not none)
}

live made_codes = Set.of(@shelf.value.visits.keys() + entry_store.current.codes()).keys()
pub live made_towns = @made_codes.filter_map(code => town_in(code))

pub fn is_removed(place: Place) -> Bool {
  place is :made(made) and not @made_codes.has(code_of(made))
}

pub fn remove(made: MadeTown) {
  code = code_of(made)
  if @shelf.value.visits.has(code) { @shelf.change(it => it.remove(code)) }
  entry_store.change(it => it.remove(code))
}

pub fn save_last_place(place: Place) {
  match place {
    :numbered(number) => {
      check_save(number)
      @saved.change(it => it.last_town = number)
      entry_store.change(it => it.choose(:numbered))
    }
    :made(made) => {
      code = code_of(made)
      check_shelf(:made(code))
      is_shelved = @shelf.value.visits.has(code)
      entry_store.change(it => if is_shelved { it.choose(:made(code)) } else { it.open(code) })
    }
    :workshop => entry_store.change(it => it.choose(:workshop))
  }
}

// A late move in a made town doesn't bring it back, if another tab has just removed it.
fn change_visit(place: Place, change: pure fn(edit Visit)) {
  match place {
    :numbered(number) => @saved.change(it => change(edit it.visits.get_or_insert(number, Visit {})))
    :made(made) => if not is_removed(place) {
      @shelf.change(it => change(edit it.visits.get_or_insert(code_of(made), Visit {})))
    }
    :workshop => panic("the workshop has a draft, and no visit")
  }
}

pub fn save_gutters(place: Place, gutters: [Gutter]) {
  change_visit(place, visit => visit.gutters = gutters)
}

pub fn save_win(place: Place, won: Plan) { change_visit(place, visit => visit.record_win(won)) }

pub fn saved_draft() -> Draft { @drafted.value.draft() }

pub fn save_draft(draft: Draft) { @drafted.set(sketch_of(draft)) }
