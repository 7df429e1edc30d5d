// What's saved under keys of its own. A browser has no lock on its storage, so a tab that saves a
// text again can wipe out what another has just put in it. Each entry therefore holds one fact,
// and is only written by whoever changes that fact. Entries add to whatever was saved before there
// were any, so each question takes the `earlier` answer and brings it up to date.
import json { Json }
import ../atlas { TownNumber }
import ../grid { Gutter }
import ../plan { Plan }
import ../puzzle { is_solved, winning_plan }
import ./salvage { read_whole, salvage_gutters }
import ./town_record { TownRecord }
import ../town { Town }
import ../town_code { town_in }

pub const prefix = "entry/"

pub type TownId = numbered(TownNumber) | made(code: Text)

// What was chosen last. A numbered town's number is saved apart, under `progress`.
pub type Choice = numbered | made(code: Text) | workshop
pub Choice is Json

pub type Key =
  | last_choice
  // A made town is in Towns. This holds its position there.
  | listing(code: Text)
  | gutters(TownId)
  // Each length has its own, so a slow tab's longer win can't land on a shorter one.
  | win(TownId, lengths: Size)

fn TownId.name(self) -> Text {
  match self {
    :numbered(number) => "{number}"
    :made(code) => code
  }
}

fn town_named(name: Str) -> TownId {
  if name.to_int() is some(digits) and TownNumber.of(digits) is some(number) {
    :numbered(number)
  } else {
    :made(name)
  }
}

pub fn Key.name(self) -> Text {
  match self {
    :last_choice => "{prefix}last_choice"
    :listing(code) => "{prefix}listing/{code}"
    :gutters(id) => "{prefix}gutters/{id.name()}"
    :win(id, lengths) => "{prefix}win/{id.name()}/{lengths}"
  }
}

pub fn key_named(name: Str) -> Key? {
  if name.ends_with(".unread") { return none }
  match (try name.strip_prefix(prefix)).split('/').list() {
    ["last_choice"] => :last_choice
    ["listing", code] => :listing(code)
    ["gutters", id] => :gutters(town_named(id))
    ["win", id, lengths] => :win(town_named(id), try Size.of(try lengths.to_int()))
    else => none
  }
}

fn Key.town(self) -> TownId? {
  match self {
    :last_choice => none
    :listing(code) => :made(code)
    :gutters(id) | :win(id, _) => id
  }
}

pub fn is_readable(key: Key, text: Str) -> Bool {
  match key {
    :last_choice => read_whole<Choice>(text) is not none
    :listing(code) => read_whole<Size>(text) is not none and town_in(code) is not none
    :gutters(_) | :win(_, _) => read_whole<List<Gutter>>(text) is not none
  }
}

fn read_gutters(text: Str) -> List<Gutter> {
  read_whole<List<Gutter>>(text) else salvage_gutters(text)
}

pub data Entries { texts: Map<Key, Text> = Map() }

// What has to be written, or removed, to make these the same as the others.
pub fn Entries.changes_to(self, others: Entries) -> List<(Key, Text?)> {
  claim every key: Key, text: Text? {
    result.has((key, text)) == (others.texts.get(key) == text and @texts.get(key) != text)
  }

  keys = others.texts.keys() + @texts.keys().filter(key => not others.texts.has(key))
  keys
    .filter(key => @texts.get(key) != others.texts.get(key))
    .map(key => (key, others.texts.get(key)))
}

pub fn Entries.has_towns(self) -> Bool { @texts.any((key, _) => key.town() is not none) }

pub fn Entries.put(edit self, key: Key, text: Text?) {
  if text is some(written) { @texts[key] = written } else { @texts.swap_remove(key) }
}

// A choice that can't be read still replaces the earlier one.
pub fn Entries.last_choice(self, earlier: Choice) -> Choice {
  text = @texts.get(:last_choice) else return earlier
  read_whole<Choice>(text) else :numbered
}

pub fn Entries.choose(edit self, choice: Choice) { @texts[:last_choice] = json.encode(choice) }

// A town whose position can't be read goes first.
fn Entries.listings(self) -> List<(Size, Text)> {
  @texts.filter_map((key, text) => {
    :listing(code) = key else return none
    (read_whole<Size>(text) else 0, code)
  })
}

// The made towns, after the earlier ones. Towns that were added at the same moment share a
// position, and go by their codes.
pub fn Entries.made_codes(self, earlier: [Text]) -> List<Text> {
  Set.of(earlier + @listings().sorted().map(((_, code)) => copy code)).keys()
}

// Chooses a made town, and lists it after the others if it's new.
pub fn Entries.open(edit self, code: Str) {
  claim @texts.has(:listing(code))
  claim every key: Key {
    is_new_listing = key == :listing(code) and not (old @texts).has(key)
    key == :last_choice or is_new_listing or @texts.get(key) == (old @texts).get(key)
  }

  if not @texts.has(:listing(code)) {
    @texts[:listing(code)] = json.encode((@listings().max()?.0 else 0) + 1)
  }

  @choose(:made(code))
}

// Removes a made town, with all its progress.
pub fn Entries.remove(edit self, code: Str) {
  claim not @texts.has(:listing(code)) and not @texts.has(:gutters(:made(code)))
  claim every key: Key {
    @texts.get(key) == if key.town() == some(:made(code)) { none } else { (old @texts).get(key) }
  }

  removed = TownId.made(code)
  @texts.retain((key, _) => key.town() != removed)
}

fn Entries.gutters_in(self, id: TownId) -> List<Gutter>? {
  read_gutters(try @texts.get(:gutters(id)))
}

pub fn Entries.save_gutters(edit self, id: TownId, take gutters: List<Gutter>) {
  claim every key: Key {
    key == :gutters(id) or @texts.get(key) == (old @texts).get(key)
  }

  @texts[:gutters(id)] = json.encode(gutters)
}

// A tab that nobody touches may be showing a win, so this must leave the gutters alone.
pub fn Entries.save_win(edit self, id: TownId, won: Plan) {
  require is_solved(won)
  claim every any_town: TownId { @gutters_in(any_town) == old @gutters_in(any_town) }
  claim @texts.has(:win(id, won.gutters.size))
  claim every key: Key {
    key == :win(id, won.gutters.size) or @texts.get(key) == (old @texts).get(key)
  }

  @texts[:win(id, won.gutters.size)] = json.encode(won.gutters)
}

// The towns that have an earlier score or any entry, each with its best score if it's been won.
pub fn Entries.scores(self, earlier: Map<TownId, Size?>) -> Map<TownId, Size?> {
  // A score is that of a win, or the earlier one, and none of those in its town is lower.
  claim every id, score in result {
    if score is some(best) { @texts.has(:win(id, best)) or earlier.get(id) == some(score) }
  }

  claim every key, _ in @texts { is_counted(key, result) }
  claim every id, score in earlier {
    if score is some(lengths) { is_counted(:win(id, lengths), result) }
  }

  var scores = earlier
  for key, _ in @texts {
    invariant every id, score in scores {
      if score is some(best) { @texts.has(:win(id, best)) or earlier.get(id) == some(score) }
    }

    invariant every other, _ in @texts { _rest.has(other) or is_counted(other, scores) }

    edit best = scores.get_or_insert(key.town() else continue, none)
    if key is :win(_, lengths) { best = min(lengths, best else lengths) }
  }

  scores
}

spec fn is_counted(key: Key, scores: Map<TownId, Size?>) -> Bool {
  if key is :win(id, lengths) { scores.get(id) is some(some(best)) and best <= lengths }
}

// The town's gutters replace the earlier ones, and its wins follow the earlier wins.
pub fn Entries.record_of(self, id: TownId, earlier: TownRecord) -> TownRecord {
  claim every gutters in earlier.wins { result.wins.has(gutters) }
  claim every key, text in @texts {
    if key is :win(won_in, _) and won_in == id { result.wins.has(read_gutters(text)) }
  }

  var wins = earlier.wins
  for key, text in @texts {
    if key is :win(won_in, _) and won_in == id { wins.push(read_gutters(text)) }
  }

  TownRecord { gutters: @gutters_in(id) else earlier.gutters, wins }
}

// The town's entries that have a gutter which it doesn't allow, or a win that doesn't solve it.
pub fn Entries.impossible_in(self, id: TownId, town: Town) -> Map<Key, Text> {
  @texts.filter((key, text) => {
    if key.town() != id or key is :listing(_) { return false }
    gutters = read_gutters(text)
    if key is :gutters(_) { return Plan.from(copy town, gutters).gutters != gutters }
    (winning_plan(town, gutters)?.gutters else []) != gutters
  })
}
