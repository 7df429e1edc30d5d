// A town that a player has finished.
import ./draft { Draft, is_name, most_lengths }
import ./grid { Peg }
import ./plan { Plan }
import ./puzzle { Puzzle, is_solved }
import ./rain { pour }
import ./sketch { Sketch, sketch_of }
import ./waste { is_wasted, useful_gutters }
import ./zoning { is_zoned, layout_of }

const advice = "A player made this town. Par is the number of lengths in its maker's solution."

// Only this file can make one, so these hold whether it came from the workshop, a link or a save.
pub type MadeTown { pub readonly sketch: Sketch, pub readonly puzzle: Puzzle }
  claim @puzzle.is_solvable_at_par() and not is_solved(Plan(@puzzle.town))
  claim is_name(@puzzle.name) and @puzzle.town.houses.size >= 1 and is_zoned(@sketch.layout)
  claim @puzzle.par() <= 30 and @puzzle.town.gutter_limit == @puzzle.par() + @sketch.spare
  // The puzzle is the one that the sketch describes.
  claim @puzzle.name == @sketch.title and @puzzle.advice == advice
  claim layout_of(@puzzle.town) == @sketch.layout and @puzzle.solution == @sketch.gutters
  claim @sketch == @sketch.tidied()

// Returns none unless Finish could have given this sketch. It used to keep wasted lengths, so a
// link or a save may have some, and that town keeps the par that it was finished with.
pub fn MadeTown.of(sketch: Sketch) -> MadeTown? {
  claim if result is some(made) { made.sketch == sketch }

  if not is_name(sketch.title) or sketch.gutters.size > most_lengths { return none }
  town = sketch.layout.town(sketch.gutters.size + sketch.spare) catch _ { return none }
  if sketch != sketch.tidied() or is_solved(Plan(town)) { return none }
  puzzle = Puzzle { name: sketch.title, advice, town, solution: sketch.gutters }
  if puzzle.is_solvable_at_par() { MadeTown { sketch, puzzle } } else { none }
}

// What stands between a draft and Finish.
pub type Lack = no_name | no_house | unsolved | too_easy

pub fn lacks_of(draft: Draft) -> List<Lack> {
  spec town = draft.plan.town
  claim result.has(:no_name) == draft.name.is_empty()
  claim result.has(:no_house) == town.houses.is_empty()
  claim result.has(:unsolved) == not is_solved(draft.plan)
  claim result.has(:too_easy) == (town.houses.size >= 1 and is_solved(Plan(town)))

  var lacks = List<Lack>()
  if draft.name.is_empty() { lacks.push(:no_name) }
  if draft.plan.town.houses.is_empty() {
    lacks.push(:no_house)
  } else {
    if not is_solved(draft.plan) { lacks.push(:unsolved) }
    if is_solved(Plan(draft.plan.town)) { lacks.push(:too_easy) }
  }

  lacks
}

pub fn finish(draft: Draft) -> MadeTown? {
  tested claim (result is none) == not lacks_of(draft).is_empty()

  // The town is the draft's, and its par is the number of lengths that aren't wasted.
  spec counted = draft.plan.gutters.filter(gutter => not is_wasted(draft.plan, gutter))
  claim if result is some(made) {
    (town, drafted) = (made.puzzle.town, draft.plan.town)
    made.puzzle.name == draft.name
      and town.clouds == drafted.clouds
      and is_permutation(town.houses, drafted.houses)
      and is_permutation(town.chimneys, drafted.chimneys)
      and is_permutation(made.puzzle.solution, counted)
      and made.puzzle.par() == counted.size
      and town.gutter_limit == counted.size + draft.spare
  }

  // Every roof and drain gets the water that it did in the draft, and no length in par is wasted.
  claim if result is some(made) {
    solved = Plan.from(made.puzzle.town, made.puzzle.solution)
    every peg: Peg { pour(solved).at(peg) == pour(draft.plan).at(peg) }
      and every gutter in made.puzzle.solution { not is_wasted(solved, gutter) }
  }

  sketch = Sketch { ..sketch_of(draft), gutters: useful_gutters(draft.plan) }
  finished = try MadeTown.of(sketch.tidied())
  spec hung = Plan.from(finished.puzzle.town, finished.puzzle.solution)
  proof waste.trimming_is_harmless(draft.plan, hung)
  finished
}
