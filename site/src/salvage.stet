// Reads what it can of a damaged save. One stray character would stop a JSON parser for good, so
// this looks for each town by itself, and then for each piece of that town. A save looks like
//
//     {"last_town":1,"visits":[[1,{"gutters":[{…},{…}],"best":2}],[2,{"gutters":[]}]]}
import json { Json }
import ./atlas { TownNumber }
import ./draft { Draft, Spare }
import ./grid { Gutter }
import ./plan { Plan }
import ./puzzle { winning_plan }
import ./save { Progress, Visit, read_whole }
import ./shelf { Shelf }
import ./sketch { Sketch, sketch_of }
import ./town { Chimney, Clouds, House, Town }
import ./town_code { town_in }
import ./zoning { Layout }

const digits = ascii_set("0123456789")
const code_letters = ascii_set_where(c => c is 'a'..='z' | 'A'..='Z' | '0'..='9' | '-' | '_')

// Every town's code is longer than this, and no other word of a save is.
const longest_word = 40

const gutters_name = `"gutters":`
const best_name = `"best":`
const best_gutters_name = `"best_gutters":`

pub fn salvage(damaged: Str) -> Progress {
  text = damaged.words().list().join("")
  var progress = Progress { last_town: number_after<TownNumber>(text, `"last_town":`) else 1 }
  for (town, part) in town_parts(text) {
    if not progress.visits.has(town) and read_whole<(TownNumber, Visit)>(part) is some((_, visit)) {
      progress.visits[town] = visit
    } else {
      add_pieces(
        edit progress.visits.get_or_insert(town, Visit {}),
        atlas.puzzle_at(town).town,
        part,
      )
    }
  }

  // A save that breaks off before anything that the player built or won has no game left in it.
  is_cut_off = not text.ends_with("}")
  if is_cut_off and progress.visits.all((_, visit) => visit == Visit {}) {
    Progress {}
  } else {
    progress
  }
}

// The made towns' save looks like
//
//     {"visits":{"CODE":{"gutters":[{…}],"best":1},"CODE":{"gutters":[]}},"last":{"made":"CODE"}}
pub fn salvage_shelf(damaged: Str) -> Shelf {
  text = damaged.words().list().join("")
  (visits, last) = text.cut_text(`"last":`)
  var shelf = Shelf {}
  for (code, part) in coded_parts(visits) {
    made = town_in(code) else continue
    if not shelf.visits.has(code) and read_whole<Visit>(part) is some(visit) {
      shelf.visits[code] = visit
    } else {
      add_pieces(edit shelf.visits.get_or_insert(code, Visit {}), made.puzzle.town, part)
    }
  }

  if coded_parts(last else "").first() is some((code, _)) and shelf.visits.has(code) {
    shelf.last = :made(code)
  } else if (last else "").starts_with(`"workshop"`) {
    shelf.last = :workshop
  }

  shelf
}

// Each code, and what follows it. Here too a part never runs past the start of the next.
fn coded_parts(text: Str) -> List<(Str, Str)> {
  var spans = List<(Size, Size)>(), at = 0
  while at < text.size {
    end = text.bytes.skip(at, code_letters)
    if end - at > longest_word { spans.push((at, end)) }
    at = end + 1
  }

  var parts = List<(Str, Str)>()
  for i, (start, end) in spans {
    rest = text[end..(spans.get(i + 1)?.0 else text.size)]
    parts.push((text[start..end], until_closed(rest.strip_prefix(`":`) else rest)))
  }

  parts
}

// Damage to a town's number can make it another's, so this adds to what the visit has already.
fn add_pieces(edit visit: Visit, town: Town, part: Str) {
  visit.gutters = Plan.from(town, visit.gutters + gutters_after(part, gutters_name)).gutters
  if number_after<Size>(part, best_name) is some(score) {
    visit.best = min(score, visit.best else score)
  }

  layouts = [visit.best_gutters, gutters_after(part, best_gutters_name)]
  wins = layouts.filter_map(gutters => winning_plan(town, gutters))
  visit.best_gutters = wins.min_by(win => win.gutters.size)?.gutters else []
}

// A part never runs past the start of the next, so a town is found whatever is around it.
fn town_parts(text: Str) -> List<(TownNumber, Str)> {
  var parts = List<(TownNumber, Str)>(), end = text.size
  for start in reverse 0..text.size {
    town = town_starting_at(text, start) else continue
    parts.push((town, until_closed(text[start..end])))
    end = start
  }

  parts.reversed()
}

// A part begins as `[2,{`, and so does a list of gutters whose first has turned into a number.
fn town_starting_at(text: Str, start: Size) -> TownNumber? {
  if text[start] != '[' { return none }
  end = text.bytes.skip(start + 1, digits)
  rest = try text[end..].strip_prefix(",\{")
  if rest.starts_with(`"from"`) or rest.starts_with(`"slope"`) { return none }
  TownNumber.of(try text[start + 1..end].to_int())
}

// Both kinds of bracket have to be closed, so that one stray bracket doesn't end a part early.
fn until_closed(part: Str) -> Str {
  var lists = 0, objects = 0
  for i, byte in part.bytes {
    match byte {
      '[' => lists += 1
      ']' => lists -= 1
      '{' => objects += 1
      '}' => objects -= 1
      else => continue
    }

    if lists <= 0 and objects <= 0 { return part[..i + 1] }
  }

  part
}

// A number has to be seen to end, or a score of 12 that was cut short would be read as 1.
fn number_after<T: Json>(text: Str, name: Str) -> T? {
  rest = try text.cut_text(name).1
  end = rest.bytes.skip(0, digits)
  if rest.bytes.get(end) is not some(',' | '}') { return none }
  json.try_decode<T>(rest[..end])
}

// The gutters between this name and the next.
fn gutters_after(part: Str, name: Str) -> List<Gutter> {
  var list = part.cut_text(name).1 else return []
  for next in [gutters_name, best_name, best_gutters_name] { list = list.cut_text(next).0 }
  salvage_gutters(list)
}

pub fn salvage_gutters(text: Str) -> List<Gutter> { pieces_in<Gutter>(text, depth: 2) }

// Tries each pair of braces as a T, which is only so many braces deep.
fn pieces_in<T: Json + Owned>(text: Str, depth: Size) -> List<T> {
  var pieces = List<T>(), openings = List<Size>()
  for i, byte in text.bytes {
    if byte == '{' { openings.push(i) }

    // Trying deeper ones would read the text over and over.
    if openings.size > depth { _ = openings.remove(0) }
    if byte == '}' and openings.pop() is some(start) {
      pieces.push(json.decode_strict<T>(text[start..i + 1]) catch _ { continue })
    }
  }

  pieces
}

// No piece of a draft can be taken for another kind, or be spelled inside its title, where JSON
// escapes the quotes. A recipe does look like the clouds, so those are found by their name.
pub fn salvage_sketch(damaged: Str) -> Sketch {
  text = damaged.words().list().join("")
  blank = sketch_of(Draft())
  clouds = json.try_decode<Clouds>(until_closed(text.cut_text(`"clouds":`).1 else ""))
  Sketch {
    title: title_in(damaged) else blank.title,
    layout: Layout {
      clouds: clouds else blank.layout.clouds,
      houses: pieces_in<House>(text, depth: 3),
      chimneys: pieces_in<Chimney>(text, depth: 1),
    },
    gutters: salvage_gutters(text),
    spare: number_after<Spare>(text, `"spare":`) else blank.spare,
  }
}

// Like a number, a title has to be seen to end.
fn title_in(text: Str) -> Text? {
  rest = try text.cut_text(`"title":`).1
  var is_escaped = false
  for i, byte in rest.bytes {
    if byte == '"' and not is_escaped and rest.bytes.get(i + 1) == ',' and rest[..i].has('"') {
      return json.try_decode<Text>(rest[..i + 1])
    }

    is_escaped = byte == '\\' and not is_escaped
  }

  none
}
