// The sentences that the page uses for what the rules decide.
import ./draft { Objection }
import ./grid { Peg, Slope }
import ./hint { Hint }
import ./made_town { Lack }
import ./mix { Mix, Pigment, drops_per_bucket }
import ./order { Order }
import ./plan { Plan }
import ./stroke { Mishap }
import ./tool { Tool }
import ./town { Town }
import ./zoning { Breach }

const eighths: List<Text> = ["", "⅛", "¼", "⅜", "½", "⅝", "¾", "⅞"]

// An exact number of buckets, such as "2", "1¾" or "19/16".
pub fn buckets(drops: Size) -> Text {
  (whole, rest) = (drops / drops_per_bucket, drops % drops_per_bucket)
  if rest == 0 { return "{whole}" }
  if rest * 8 % drops_per_bucket == 0 {
    fraction = eighths[rest * 8 / drops_per_bucket]
    return if whole == 0 { fraction } else { "{whole}{fraction}" }
  }

  divisor = drops.gcd(drops_per_bucket)
  "{drops / divisor}/{drops_per_bucket / divisor}"
}

pub fn wants(order: Order) -> Text {
  "Wants {proportions(order.recipe)}, at least {order.minimum.with_noun("bucket", "buckets")}"
}

fn proportions(recipe: Mix) -> Text {
  pigments = recipe.pigments()
  match pigments {
    [only] => "pure {only.name}"
    else => pigments.map(pigment => "{recipe.amount(pigment)} {pigment.name}").join(" : ")
  }
}

pub fn gets(water: Mix) -> Text {
  parts = water.pigments().map(pigment => "{buckets(water.amount(pigment))} {pigment.name}")
  "Gets {parts.join(" + ")}"
}

pub fn verdict(order: Order, water: Mix) -> Text {
  match order.judge(water) {
    :dry => "Still dry"
    :wrong_mix => complaint(order, water)
    :too_little => "Right color, {buckets(order.minimum * drops_per_bucket - water.total())} short"
    :satisfied => "Just right"
  }
}

fn complaint(order: Order, water: Mix) -> Text {
  unwanted = water.pigments().filter(pigment => order.recipe.amount(pigment) == 0)
  if not unwanted.is_empty() { return "Spoiled by {names(unwanted)}" }
  missing = order.recipe.pigments().filter(pigment => water.amount(pigment) == 0)
  if not missing.is_empty() { return "Needs {names(missing)}" }
  "Too much {names(Pigment.all.filter(pigment => order.excess(water, pigment) > 0))}"
}

fn names(pigments: [Pigment]) -> Text { pigments.map(pigment => pigment.name).join(" and ") }

pub fn praise(lengths: Size, par: Size) -> Text {
  used = lengths.with_noun("length", "lengths")
  if lengths > par { return "{used}. Do it in {par} for a star." }
  if lengths == par { "★ {used}, right on par." } else { "★ {used}, {par - lengths} under par!" }
}

pub fn explain(mishap: Mishap) -> Str {
  match mishap {
    :uphill => "Water never runs uphill. Start at the top, and drag down."
    :too_flat => "That's too flat. A gutter drops one row for each step sideways."
    :refused(:chimney) => "A chimney is in the way."
    :refused(:wall) => "A wall is in the way. A house takes water at its roof."
    :refused(:end_of_the_line) => "Water stops at a roof or a drain."
    :refused(:crowded_fork) => "A fork has only two arms."
    :refused(:out_of_gutter) => "You're out of gutter. Click a length to take it down."
  }
}

pub table instruct(tool: Tool, is_holding: Bool) -> Str {
  :gutters | _     => "Drag downhill to hang gutters, and click one to take it down."
  :house   | _     => "Click the peg where the roof goes."
  :chimney | false => "Drag from the chimney's top to its foot, or click one and then the other."
  :chimney | true  => "Now choose the chimney's foot."
  :move    | false => "Drag a cloud, a house or a chimney, or click it and then its new place."
  :move    | true  => "Now choose where it goes."
  :remove  | _     => "Click a house or a chimney to remove it."
}

pub fn object(objection: Objection) -> Text {
  match objection {
    :wrong_name => "A name needs 1 to 30 characters, and can't be all spaces."
    :nothing_there => "There's no house or chimney there."
    :wrong_parts => "A recipe needs 0 to 8 whole parts of each color, and they can't all be 0."
    :wrong_minimum => "A minimum has to be 1 to 24 whole buckets."
    :too_little_arrives => "Less than one bucket arrives, which is too little to order."
    :too_many_parts(recipe) =>
      "What arrives is {proportions(recipe)}, but a recipe has at most 8 parts of a color."
    :foot_not_below_top => "A chimney's foot has to be below its top."
  }
}

pub table cite(breach: Breach) -> Str {
  :clouds_too_close      => "Clouds have to stay at least two columns apart."
  :too_many_houses       => "A town has at most five houses."
  :roof_out_of_bounds    => "A roof can't be in the top two rows of pegs, or the bottom two."
  :houses_too_close      => "Houses in the same or neighboring columns need roofs at least three rows apart."
  :wrong_house_name      => "Each house needs a name of its own."
  :wrong_recipe          => "A recipe has to be in lowest terms, with at most 8 parts of a color."
  :too_many_chimneys     => "A town has at most four chimneys."
  :chimney_out_of_bounds => "A chimney can't reach the top two rows of pegs, or the street."
  :overlap               => "Buildings can't overlap, and a house needs room for its wall and its sign."
}

pub fn whats_missing(lacks: [Lack], has_wrong_name: Bool, unset_houses: [Text]) -> Text {
  var sentences = lacks.map(lack => Text(need(lack)))
  if has_wrong_name { sentences.push(object(:wrong_name)) }
  reminders = unset_houses.map(name => "The {name}'s order is typed but not set.")
  (sentences + reminders).join(" ")
}

table need(lack: Lack) -> Str {
  :no_name  => "The town needs a name."
  :no_house => "The town needs a house."
  :unsolved => "The gutters don't satisfy every house."
  :too_easy => "The rain solves this town with no gutters at all."
}

pub table damage(is_all_lost: Bool) -> Str {
  true  => "Your saved game couldn't be read, so you're starting over."
  false => "Part of your saved game couldn't be read, but the rest has been kept."
}

pub const not_saved = "Your changes couldn't be saved on this device."

pub const broken_link = "This link can't be read as a town, so ask for it again."

// What a screen reader says of a hint. Pegs are counted from 1, as `describe` counts them.
pub fn advise(hint: Hint) -> Text {
  (deed, gutter) = match hint {
    :hang(missing) => ("hang a", missing)
    :take_down(unwanted) => ("take down the", unwanted)
  }

  place = "column {gutter.from.column + 1}, row {gutter.from.row + 1}"
  "Hint: {deed} gutter that leads {gutter.slope.name} from {place}."
}

// What a screen reader says of the peg under the keyboard's cursor.
pub fn describe(plan: Plan, peg: Peg, water: Mix) -> Text {
  var report = "Column {peg.column + 1}, row {peg.row + 1}: {place_name(plan.town, peg)}."
  arms = Slope.all.filter(slope => plan.has_arm(peg, slope)).map(slope => slope.name)
  if not arms.is_empty() { report += " Gutters lead {arms.join(" and ")}." }
  if not water.is_empty() { report += " {gets(water)}." }
  report
}

fn place_name(town: Town, peg: Peg) -> Text {
  for house in town.houses {
    if house.roof == peg { return "{house.name}'s roof" }
  }

  for pigment in Pigment.all {
    if peg == town.clouds.peg(pigment) { return "under the {pigment.name} cloud" }
  }

  if town.site(peg) == :open { "a peg" } else { "a {town.site(peg).name}" }
}
