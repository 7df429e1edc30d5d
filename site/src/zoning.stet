// What may be built in a town that a player makes.
import ./mix { Pigment }
import ./order { Recipe }
import ./town { Chimney, Clouds, House, Town, are_apart }

pub const most_houses = 5
pub const most_chimneys = 4
pub const most_parts = 8
const highest_row = 2
const lowest_roof = 9
const lowest_foot = 10

// Links hold these, so one that's changed or dropped would break them.
pub const house_names: List<Text> = ["Bakery", "Dairy", "Forge", "Inn", "Mill"]

pub type Breach =
  | clouds_too_close
  | too_many_houses
  | roof_out_of_bounds
  | houses_too_close
  | wrong_house_name
  | wrong_recipe
  | too_many_chimneys
  | chimney_out_of_bounds
  | overlap

pub data Layout { clouds: Clouds, houses: List<House> = [], chimneys: List<Chimney> = [] }

pub fn layout_of(town: Town) -> Layout {
  Layout { clouds: town.clouds, houses: town.houses, chimneys: town.chimneys }
}

// Fails with the first rule that the layout breaks.
pub fn Layout.town(self, gutter_limit: Size) -> Town {
  claim succeeds == (is_zoned(self) and are_apart(@houses, @chimneys))
  claim if succeeds {
    layout_of(result) == self and result.gutter_limit == gutter_limit
  }

  if are_close(@clouds) { fail Breach.clouds_too_close }
  if @houses.size > most_houses { fail Breach.too_many_houses }
  for i, house in @houses {
    if not (highest_row <= house.roof.row <= lowest_roof) { fail Breach.roof_out_of_bounds }
    if @houses[..i].any(other => are_cramped(house, other)) { fail Breach.houses_too_close }
    if not house_names.has(house.name) or @houses[..i].any(other => other.name == house.name) {
      fail Breach.wrong_house_name
    }

    if not is_plain(house.order.recipe) { fail Breach.wrong_recipe }
  }

  if @chimneys.size > most_chimneys { fail Breach.too_many_chimneys }
  if @chimneys.any(chimney => chimney.top < highest_row or chimney.foot > lowest_foot) {
    fail Breach.chimney_out_of_bounds
  }

  if not are_apart(@houses, @chimneys) { fail Breach.overlap }
  Town { clouds: @clouds, houses: @houses, chimneys: @chimneys, gutter_limit }
}

fn are_close(clouds: Clouds) -> Bool {
  (red, yellow, blue) = (clouds.red, clouds.yellow, clouds.blue)
  (red - yellow).abs() < 2 or (red - blue).abs() < 2 or (yellow - blue).abs() < 2
}

fn are_cramped(house: House, other: House) -> Bool {
  (house.roof.column - other.roof.column).abs() <= 1 and (house.roof.row - other.roof.row).abs() < 3
}

// Whether it's in lowest terms, with few enough parts to fit on a sign.
fn is_plain(recipe: Recipe) -> Bool {
  recipe.red.gcd(recipe.yellow).gcd(recipe.blue) == 1
    and Pigment.all.all(pigment => recipe.amount(pigment) <= most_parts)
}

// The rules in their own numbers. That buildings don't overlap is a condition on every Town.
pub spec fn is_zoned(layout: Layout) -> Bool {
  (clouds, houses, chimneys) = (layout.clouds, layout.houses, layout.chimneys)
  has_clouds_apart = every one: Pigment {
    every other: Pigment {
      one == other or (clouds.column(one) - clouds.column(other)).abs() >= 2
    }
  }

  has_sound_houses = every house in houses {
    recipe = house.order.recipe
    2 <= house.roof.row <= 9
      and house_names.has(house.name)
      and recipe.red <= 8
      and recipe.yellow <= 8
      and recipe.blue <= 8
      and recipe.red.gcd(recipe.yellow).gcd(recipe.blue) == 1
  }

  has_houses_apart = every later in 0..houses.size {
    every earlier in 0..later {
      (one, other) = (houses[earlier], houses[later])
      one.name != other.name
        and ((one.roof.column - other.roof.column).abs() >= 2
          or (one.roof.row - other.roof.row).abs() >= 3)
    }
  }

  has_clouds_apart
    and houses.size <= 5
    and has_sound_houses
    and has_houses_apart
    and chimneys.size <= 4
    and every chimney in chimneys { 2 <= chimney.top and chimney.foot <= 10 }
}
