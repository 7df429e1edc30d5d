// The town that's being made in the workshop, and the changes that can be made to it.
import ./grid { Column, Gutter, Peg, Row }
import ./mix { Mix, Pigment, drops_per_bucket }
import ./order { Buckets, Order }
import ./plan { Plan, is_clear }
import ./rain { pour }
import ./town { Chimney, Clouds, House, Town }
import ./zoning { Breach, Layout, house_names, is_zoned, layout_of, most_parts }

pub const most_lengths = 30
pub const longest_name = 30
pub const most_spare = 5

// The lengths that a player gets beyond par.
pub type Spare = Int where 0 <= it <= most_spare

// The name is empty until the maker gives one.
pub type Draft { pub readonly name: Text, pub readonly plan: Plan, pub readonly spare: Spare }
  claim @name.is_empty() or is_name(@name)
  claim is_zoned(layout_of(@plan.town)) and @plan.town.gutter_limit == 30

// A house goes by its name. Numbers that come straight from the maker may be out of range.
pub type Change =
  | rename(Text)
  | set_spare(Spare)
  | move_cloud(Pigment, Column)
  | add_house(Peg)
  | move_house(Text, column: Column, row: Int)
  | remove_house(Text)
  | set_order(Text, red: Int, yellow: Int, blue: Int, minimum: Int)
  | order_what_arrives(Text)
  | add_chimney(Column, top: Row, foot: Row)
  | move_chimney(Chimney, column: Column, top: Int)
  | remove_chimney(Chimney)
  | start_over

// Why a change was refused, unless that's a Breach.
pub type Objection =
  | wrong_name
  | nothing_there
  | wrong_parts
  | wrong_minimum
  | too_little_arrives
  | too_many_parts(Mix)
  | foot_not_below_top

// The name's field can't hold a line break, so only a forged link would have one.
pub fn is_name(text: Str) -> Bool {
  if text.has('\n') or text.has('\r') { return false }
  text.char_count() <= longest_name and not text.chars.all(char => char.is_space())
}

pub fn Draft.new() -> Draft {
  clouds = Clouds { red: 1, yellow: 4, blue: 7 }
  Draft { name: "", plan: Plan(Town { clouds, houses: [], gutter_limit: most_lengths }), spare: 2 }
}

// Builds as much as the rules allow, which suits a draft that was saved.
pub fn Draft.from(name: Str, layout: Layout, spare: Spare) -> Draft {
  var town = Draft().plan.town
  town = rebuilt(town, Layout { clouds: layout.clouds })
  for house in layout.houses {
    town = rebuilt(town, Layout { ..layout_of(town), houses: copy town.houses + [house] })
  }

  for chimney in layout.chimneys {
    town = rebuilt(town, Layout { ..layout_of(town), chimneys: copy town.chimneys + [chimney] })
  }

  Draft { name: if is_name(name) { name } else { "" }, plan: Plan(town), spare }
}

// The town stays as it is if the layout breaks a rule.
fn rebuilt(town: Town, layout: Layout) -> Town {
  layout.town(most_lengths) catch _ { town }
}

pub fn Draft.with_gutters(self, gutters: [Gutter]) -> Draft {
  Draft { ..self, plan: Plan.from(@plan.town, gutters) }
}

// Returns the changed draft, so a refusal can't leave one half changed.
pub fn Draft.changed(self, change: Change) -> Draft {
  // A change takes down just the gutters that are now forbidden.
  claim if succeeds and change != :start_over {
    result.plan.gutters == @plan.gutters.filter(gutter => is_clear(result.plan.town, gutter))
  }

  var layout = layout_of(@plan.town)
  match change {
    :start_over => return Draft()
    :set_spare(spare) => return Draft { ..self, spare }
    :rename(name) => {
      if not is_name(name) { fail Objection.wrong_name }
      return Draft { ..self, name }
    }
    :move_cloud(:red, column) => layout.clouds.red = column
    :move_cloud(:yellow, column) => layout.clouds.yellow = column
    :move_cloud(:blue, column) => layout.clouds.blue = column
    :add_house(roof) => layout.houses.push(new_house(layout, roof))
    :move_house(name, column, row) => {
      roof = Peg(column, Row.of(row) else fail Breach.roof_out_of_bounds)
      layout.houses[@house_called(name)].roof = roof
    }
    :remove_house(name) => _ = layout.houses.remove(@house_called(name))
    :set_order(name, red, yellow, blue, minimum) =>
      layout.houses[@house_called(name)].order = typed_order(red, yellow, blue, minimum)
    :order_what_arrives(name) => {
      edit house = layout.houses[@house_called(name)]
      house.order = order_for(pour(@plan).at(house.roof))
    }
    :add_chimney(column, top, foot) => layout.chimneys.push(new_chimney(column, top, foot))
    :move_chimney(chimney, column, top) => {
      row = Row.of(top) else fail Breach.chimney_out_of_bounds
      moved = new_chimney(column, row, row + chimney.foot - chimney.top)
      layout.chimneys[@position_of(chimney)] = moved
    }
    :remove_chimney(chimney) => _ = layout.chimneys.remove(@position_of(chimney))
  }

  Draft { ..self, plan: @plan.moved_to(layout.town(most_lengths)) }
}

fn Draft.house_called(self, name: Str) -> Size {
  @plan.town.houses.find_where(house => house.name == name) else fail Objection.nothing_there
}

fn Draft.position_of(self, chimney: Chimney) -> Size {
  @plan.town.chimneys.find(chimney) else fail Objection.nothing_there
}

fn new_house(layout: Layout, roof: Peg) -> House {
  name = house_names.first_where(name => not layout.houses.any(house => house.name == name))
    else fail Breach.too_many_houses
  House { name, roof, order: Order { recipe: Mix { red: 1 }, minimum: 1 } }
}

fn new_chimney(column: Column, top: Row, foot: Int) -> Chimney {
  if foot <= top { fail Objection.foot_not_below_top }
  Chimney { column, top, foot: Row.of(foot) else fail Breach.chimney_out_of_bounds }
}

fn typed_order(red: Int, yellow: Int, blue: Int, minimum: Int) -> Order {
  claim succeeds
    == (0 <= red <= 8
      and 0 <= yellow <= 8
      and 0 <= blue <= 8
      and red + yellow + blue > 0
      and 1 <= minimum <= 24)
  claim if succeeds {
    result.minimum == minimum and result.recipe == Mix { red, yellow, blue }.lowest_terms()
  }

  is_in_range = 0 <= red <= most_parts and 0 <= yellow <= most_parts and 0 <= blue <= most_parts
  if not is_in_range or red + yellow + blue == 0 { fail Objection.wrong_parts }
  buckets = Buckets.of(minimum) else fail Objection.wrong_minimum
  Order { recipe: Mix { red, yellow, blue }.lowest_terms(), minimum: buckets }
}

fn order_for(water: Mix) -> Order {
  spec parts = water.lowest_terms()
  claim succeeds
    == (water.total() >= drops_per_bucket
      and parts.red <= 8
      and parts.yellow <= 8
      and parts.blue <= 8)

  // The water meets the order, and wouldn't if that asked for one more bucket.
  claim if succeeds {
    result.judge(water) == :satisfied and water.total() < (result.minimum + 1) * drops_per_bucket
  }

  if water.total() < drops_per_bucket { fail Objection.too_little_arrives }
  recipe = water.lowest_terms()
  if Pigment.all.any(pigment => recipe.amount(pigment) > most_parts) {
    fail Objection.too_many_parts(recipe)
  }

  Order { recipe, minimum: water.total() / drops_per_bucket }
}
