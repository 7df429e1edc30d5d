// What the browser remembers between visits.
import json
import storage
import ./atlas { TownNumber }
import ./draft { Draft }
import ./grid { Gutter }
import ./made_town { MadeTown }
import ./notice
import ./place { Place }
import ./plan { Plan }
import ./salvage { salvage, salvage_shelf, salvage_sketch }
import ./save { Progress, Visit, read_whole }
import ./shelf { Choice, Shelf }
import ./sketch { Sketch, sketch_of }
import ./town_code { code_of, town_in }
import ./wording

const key = "progress"
const shelf_key = "made_towns"
const draft_key = "draft"

live saved =
  storage.slot(key, Progress {}, from_text: read_save, on.outside_change: check_save(last_town()))

live shelf = storage.slot(
  shelf_key,
  Shelf {},
  from_text: read_shelf,
  on.outside_change: check_shelf(last_choice()),
)

live drafted = storage.slot(
  draft_key,
  sketch_of(Draft()),
  from_text: read_sketch,
  on.outside_change: check_draft(),
)

// The damaged saves that there was no room to mend, by their keys.
var unmended = Map<Text, Text>()

fn read_save(text: Str) -> Progress? { read_whole<Progress>(text) else salvage(text) }

fn read_shelf(text: Str) -> Shelf? { read_whole<Shelf>(text) else salvage_shelf(text) }

fn read_sketch(text: Str) -> Sketch? { read_whole<Sketch>(text) else salvage_sketch(text) }

task check_on_opening {
  check_save(last_town())
  check_shelf(last_choice())
  check_draft()
}

fn check_save(opened: TownNumber) {
  text = Storage.get(:local, key) else return
  whole = read_whole<Progress>(text)
  var kept = copy whole else salvage(text)
  kept.check_town(opened)
  if whole != kept {
    mend(key, text, json.encode(kept), is_all_lost: kept == Progress {} and not has_made_anything())
  }
}

fn check_shelf(opened: Choice) {
  text = Storage.get(:local, shelf_key) else return
  whole = read_whole<Shelf>(text)
  var kept = copy whole else salvage_shelf(text)
  kept.check(opened)
  if whole != kept { mend(shelf_key, text, json.encode(kept)) }
}

fn check_draft() {
  text = Storage.get(:local, draft_key) else return
  whole = read_whole<Sketch>(text)
  kept = sketch_of((copy whole else salvage_sketch(text)).draft())
  if whole != kept { mend(draft_key, text, json.encode(kept)) }
}

// Puts a damaged save aside, and saves what's left of it, so that the player is only told once.
fn mend(slot_key: Str, damaged: Str, kept: Str, is_all_lost: Bool = false) {
  if @unmended.get(slot_key) == damaged { return }

  // The slot wouldn't write a value that it has already.
  if Storage.set(:local, "{slot_key}.unread", damaged) and Storage.set(:local, slot_key, kept) {
    _ = @unmended.swap_remove(slot_key)
  } else {
    @unmended[slot_key] = damaged
  }

  notice.show(wording.damage(is_all_lost), kind: :warning, duration: 0s)
}

fn has_made_anything() -> Bool {
  not @shelf.value.visits.is_empty() or saved_draft() != Draft()
}

fn last_choice() -> Choice { @shelf.value.last }

fn last_town() -> TownNumber { @saved.value.last_town }

pub fn last_place() -> Place {
  match last_choice() {
    :made(code) if @shelf.value.visits.has(code) and town_in(code) is some(made) => :made(made)
    :workshop => :workshop
    else => :numbered(last_town())
  }
}

fn visit_to(place: Place) -> Visit? {
  match place {
    :numbered(number) => @saved.value.visits.get(number)
    :made(made) => @shelf.value.visits.get(code_of(made))
    :workshop => none
  }
}

pub fn gutters_in(place: Place) -> List<Gutter> { visit_to(place)?.gutters else [] }

pub fn best_in(place: Place) -> Size? { (try visit_to(place)).best }

pub fn best_gutters_in(place: Place) -> List<Gutter> { visit_to(place)?.best_gutters else [] }

pub fn visited() -> List<TownNumber> { @saved.value.visits.keys() }

pub fn solved() -> List<TownNumber> {
  visited().filter(number => best_in(:numbered(number)) is not none)
}

live made_codes = @shelf.value.visits.keys()
pub live made_towns = @made_codes.filter_map(code => town_in(code))

pub fn is_removed(place: Place) -> Bool { place is :made(_) and visit_to(place) is none }

pub fn remove(made: MadeTown) { @shelf.change(it => it.remove(code_of(made))) }

pub fn save_last_place(place: Place) {
  match place {
    :numbered(number) => {
      check_save(number)
      @saved.change(it => it.last_town = number)
      @shelf.change(it => it.last = :numbered)
    }
    :made(made) => {
      code = code_of(made)
      check_shelf(:made(code))
      @shelf.change(it => it.open(code))
    }
    :workshop => @shelf.change(it => it.last = :workshop)
  }
}

// A late move in a made town doesn't bring it back, if another tab has just removed it.
fn change_visit(place: Place, change: pure fn(edit Visit)) {
  match place {
    :numbered(number) => @saved.change(it => change(edit it.visits.get_or_insert(number, Visit {})))
    :made(made) => @shelf.change(it => {
      if edit it.visits.get(code_of(made)) is some(visit) { change(edit visit) }
    })
    :workshop => panic("the workshop has a draft, and no visit")
  }
}

pub fn save_gutters(place: Place, gutters: [Gutter]) {
  change_visit(place, visit => visit.gutters = gutters)
}

pub fn save_win(place: Place, won: Plan) { change_visit(place, visit => visit.record_win(won)) }

pub fn saved_draft() -> Draft { @drafted.value.draft() }

pub fn save_draft(draft: Draft) { @drafted.set(sketch_of(draft)) }
