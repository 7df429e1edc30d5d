// What the browser remembers of the towns, and of where the player was.
import ../atlas { TownNumber }
import ../grid { Gutter }
import ../made_town { MadeTown }
import ../place { Place }
import ../plan { Plan }
import ../town { Town }
import ../town_code { code_of, town_in }
import ./entries { Entries, TownId }
import ./entry_store
import ./older/store as older
import ./town_record { TownRecord }

// Here the entries are laid over the older saves. Every question is answered from these four.
pub live last_choice = entry_store.current.last_choice(older.last_choice)
live made_codes = entry_store.current.made_codes(older.made_codes)
live scores = entry_store.current.scores(older.scores())

pub fn record_of(place: Place) -> TownRecord {
  id = id_of(place) else return TownRecord {}
  entry_store.current.record_of(id, older.record_of(id))
}

fn id_of(place: Place) -> TownId? {
  match place {
    :numbered(number) => :numbered(number)
    :made(made) => :made(code_of(made))
    :workshop => none
  }
}

pub fn last_place() -> Place {
  match @last_choice {
    :made(code) if @made_codes.has(code) and town_in(code) is some(made) => :made(made)
    :workshop => :workshop
    else => :numbered(older.last_town)
  }
}

pub fn score_in(place: Place) -> Size? { @scores.get(try id_of(place)) else none }

pub fn visited() -> List<TownNumber> {
  @scores.filter_map((id, _) => if id is :numbered(number) { some(number) } else { none })
}

pub fn solved() -> List<TownNumber> {
  visited().filter(number => score_in(:numbered(number)) is not none)
}

pub live made_towns = @made_codes.filter_map(code => town_in(code))

pub fn is_removed(place: Place) -> Bool { id_of(place) is some(id) and not is_on_map(id) }

fn is_on_map(id: TownId) -> Bool { id is not :made(code) or @made_codes.has(code) }

// A tab that was frozen may not have heard of a change, so `make_change` sees the newest saves.
fn change(make_change: fn(edit Entries)) {
  older.read_again()
  entry_store.change(make_change)
}

pub fn save_last_place(place: Place) {
  match place {
    :numbered(number) => {
      older.check_progress(number)
      older.save_last_town(number)
      entry_store.change(it => it.choose(:numbered))
    }
    :made(made) => open(code_of(made))
    :workshop => entry_store.change(it => it.choose(:workshop))
  }
}

fn open(code: Str) {
  change(it => {
    older.check_shelf(:made(code))
    if @made_codes.has(code) { it.choose(:made(code)) } else { it.open(code) }
  })
}

pub fn remove(made: MadeTown) {
  code = code_of(made)
  change(it => {
    older.remove(code)
    it.remove(code)
  })
}

pub fn save_gutters(place: Place, gutters: [Gutter]) {
  change_town(place, (saves, id) => saves.save_gutters(id, gutters))
}

pub fn save_win(place: Place, won: Plan) {
  change_town(place, (saves, id) => saves.save_win(id, won))
}

// A late move in a made town saves nothing, if another tab has just removed it.
fn change_town(place: Place, make_change: fn(edit Entries, TownId)) {
  id = id_of(place) else panic("the workshop has a draft, and no entries")
  change(it => if is_on_map(id) { make_change(edit it, id) })
}

// Inventing a town takes a while, so its entries are only checked against it while it's open.
pub fn check_town(place: Place, town: Town) {
  if id_of(place) is some(id) { entry_store.check_town(id, town) }
}
