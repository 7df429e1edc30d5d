// Reads what it can of an older save that's damaged. It looks for each town by itself, and then for
// each piece of that town.
import ../../atlas { TownNumber }
import ../../grid { Gutter }
import ../../plan { Plan }
import ../../puzzle { winning_plan }
import ../../town { Town }
import ../../town_code { town_in }
import ../salvage { digits, number_after, read_whole, salvage_gutters, until_closed }
import ./forms { Progress, Shelf, Visit }

const code_letters = ascii_set_where(c => c is 'a'..='z' | 'A'..='Z' | '0'..='9' | '-' | '_')

// Every town's code is longer than this, and no other word of a save is.
const longest_word = 40

const gutters_name = `"gutters":`
const best_name = `"best":`
const best_gutters_name = `"best_gutters":`

// The numbered towns' save looks like
//
//     {"last_town":1,"visits":[[1,{"gutters":[{…},{…}],"best":2}],[2,{"gutters":[]}]]}
pub fn salvage_progress(damaged: Str) -> Progress {
  text = damaged.words().list().join("")
  var progress = Progress { last_town: number_after<TownNumber>(text, `"last_town":`) else 1 }
  for (town, part) in town_parts(text) {
    if not progress.visits.has(town) and read_whole<(TownNumber, Visit)>(part) is some((_, visit)) {
      progress.visits[town] = visit
    } else {
      add_pieces(
        edit progress.visits.get_or_insert(town, Visit {}),
        atlas.puzzle_at(town).town,
        part,
      )
    }
  }

  // A save that breaks off before anything that the player built or won has no game left in it.
  is_cut_off = not text.ends_with("}")
  if is_cut_off and progress.visits.all((_, visit) => visit == Visit {}) {
    Progress {}
  } else {
    progress
  }
}

// The made towns' save looks like
//
//     {"visits":{"CODE":{"gutters":[{…}],"best":1},"CODE":{"gutters":[]}},"last":{"made":"CODE"}}
pub fn salvage_shelf(damaged: Str) -> Shelf {
  text = damaged.words().list().join("")
  (visits, last) = text.cut_text(`"last":`)
  var shelf = Shelf {}
  for (code, part) in coded_parts(visits) {
    made = town_in(code) else continue
    if not shelf.visits.has(code) and read_whole<Visit>(part) is some(visit) {
      shelf.visits[code] = visit
    } else {
      add_pieces(edit shelf.visits.get_or_insert(code, Visit {}), made.puzzle.town, part)
    }
  }

  if coded_parts(last else "").first() is some((code, _)) and shelf.visits.has(code) {
    shelf.last = :made(code)
  } else if (last else "").starts_with(`"workshop"`) {
    shelf.last = :workshop
  }

  shelf
}

// Each code, and what follows it. Here too a part never runs past the start of the next.
fn coded_parts(text: Str) -> List<(Str, Str)> {
  var spans = List<(Size, Size)>(), at = 0
  while at < text.size {
    end = text.bytes.skip(at, code_letters)
    if end - at > longest_word { spans.push((at, end)) }
    at = end + 1
  }

  var parts = List<(Str, Str)>()
  for i, (start, end) in spans {
    rest = text[end..(spans.get(i + 1)?.0 else text.size)]
    parts.push((text[start..end], until_closed(rest.strip_prefix(`":`) else rest)))
  }

  parts
}

// Damage to a town's number can make it another's, so this adds to what the visit has already.
fn add_pieces(edit visit: Visit, town: Town, part: Str) {
  visit.gutters = Plan.from(town, visit.gutters + gutters_after(part, gutters_name)).gutters
  if number_after<Size>(part, best_name) is some(score) {
    visit.best = min(score, visit.best else score)
  }

  layouts = [visit.best_gutters, gutters_after(part, best_gutters_name)]
  wins = layouts.filter_map(gutters => winning_plan(town, gutters))
  visit.best_gutters = wins.min_by(win => win.gutters.size)?.gutters else []
}

// A part never runs past the start of the next, so a town is found whatever is around it.
fn town_parts(text: Str) -> List<(TownNumber, Str)> {
  var parts = List<(TownNumber, Str)>(), end = text.size
  for start in reverse 0..text.size {
    town = town_starting_at(text, start) else continue
    parts.push((town, until_closed(text[start..end])))
    end = start
  }

  parts.reversed()
}

// A part begins as `[2,{`, and so does a list of gutters whose first has turned into a number.
fn town_starting_at(text: Str, start: Size) -> TownNumber? {
  if text[start] != '[' { return none }
  end = text.bytes.skip(start + 1, digits)
  rest = try text[end..].strip_prefix(",\{")
  if rest.starts_with(`"from"`) or rest.starts_with(`"slope"`) { return none }
  TownNumber.of(try text[start + 1..end].to_int())
}

// The gutters between this name and the next.
fn gutters_after(part: Str, name: Str) -> List<Gutter> {
  var list = part.cut_text(name).1 else return []
  for next in [gutters_name, best_name, best_gutters_name] { list = list.cut_text(next).0 }
  salvage_gutters(list)
}
