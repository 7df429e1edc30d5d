// What's saved under keys of its own. A browser has no lock on its storage, so a tab that saves a
// text again can wipe out what another has just put in it. Each entry therefore holds one fact,
// and is only written by whoever changes that fact.
import json
import ./save { read_whole }
import ./shelf { Choice }
import ./town_code { town_in }

pub const prefix = "entry/"

// A listing says that a made town is in Towns, and holds its position there.
pub type Key = last_choice | listing(code: Text)

pub fn Key.name(self) -> Text {
  match self {
    :last_choice => "{prefix}last_choice"
    :listing(code) => "{prefix}listing/{code}"
  }
}

pub fn key_named(name: Str) -> Key? {
  if name.ends_with(".unread") { return none }
  match (try name.strip_prefix(prefix)).split('/').list() {
    ["last_choice"] => :last_choice
    ["listing", code] => :listing(code)
    else => none
  }
}

pub fn is_readable(key: Key, text: Str) -> Bool {
  match key {
    :last_choice => read_whole<Choice>(text) is not none
    :listing(code) => read_whole<Size>(text) is not none and town_in(code) is not none
  }
}

pub data Entries { texts: Map<Key, Text> = Map() }

// What has to be written, or removed, to make these the same as the others.
pub fn Entries.changes_to(self, others: Entries) -> List<(Key, Text?)> {
  claim every key: Key, text: Text? {
    result.has((key, text)) == (others.texts.get(key) == text and @texts.get(key) != text)
  }

  keys = others.texts.keys() + @texts.keys().filter(key => not others.texts.has(key))
  keys
    .filter(key => @texts.get(key) != others.texts.get(key))
    .map(key => (key, others.texts.get(key)))
}

pub fn Entries.put(edit self, key: Key, text: Text?) {
  if text is some(written) { @texts[key] = written } else { @texts.swap_remove(key) }
}

pub fn Entries.last_choice(self) -> Choice? {
  read_whole<Choice>(try @texts.get(:last_choice)) else :numbered
}

pub fn Entries.choose(edit self, choice: Choice) { @texts[:last_choice] = json.encode(choice) }

// A town whose position can't be read goes first.
fn Entries.listings(self) -> List<(Size, Text)> {
  @texts.filter_map((key, text) => {
    :listing(code) = key else return none
    (read_whole<Size>(text) else 0, code)
  })
}

// Towns that were added at the same moment share a position, and go by their codes.
pub fn Entries.codes(self) -> List<Text> { @listings().sorted().map(((_, code)) => copy code) }

// Chooses a made town, and lists it after the others if it's new.
pub fn Entries.open(edit self, code: Str) {
  claim @texts.has(:listing(code))
  claim every key: Key {
    is_new_listing = key == :listing(code) and not (old @texts).has(key)
    key == :last_choice or is_new_listing or @texts.get(key) == (old @texts).get(key)
  }

  if not @texts.has(:listing(code)) {
    @texts[:listing(code)] = json.encode((@listings().max()?.0 else 0) + 1)
  }

  @choose(:made(code))
}

pub fn Entries.remove(edit self, code: Str) {
  claim every key: Key {
    @texts.get(key) == if key == :listing(code) { none } else { (old @texts).get(key) }
  }

  @texts.retain((key, _) => key != :listing(code))
}
