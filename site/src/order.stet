// What a house asks for, and whether the water that reaches it will do.
import ./mix { Mix, Pigment, buckets_per_cloud, drops_per_bucket }

// A recipe's amounts are parts, so only their proportions matter.
pub type Recipe = Mix where it.total() > 0
pub type Buckets = Int where 1 <= it <= 3 * buckets_per_cloud

pub data Order { recipe: Recipe, minimum: Buckets }

pub type Verdict = dry | wrong_mix | too_little | satisfied

pub fn Order.judge(self, water: Mix) -> Verdict {
  // Each pigment is the same fraction of the water as it is of the recipe.
  spec is_right_mix = every pigment: Pigment {
    water.amount(pigment) * @recipe.total() == @recipe.amount(pigment) * water.total()
  }

  claim (result == :satisfied) == (is_right_mix and water.total() >= @minimum * drops_per_bucket)
  claim (result == :wrong_mix) == not is_right_mix
  claim (result == :dry) == (water.total() == 0)

  // No house settles for a drop of a color that it didn't order, or goes without one that it did.
  claim if result == :satisfied {
    every pigment: Pigment { (water.amount(pigment) > 0) == (@recipe.amount(pigment) > 0) }
  }

  if water.is_empty() { return :dry }
  if Pigment.all.any(pigment => @excess(water, pigment) != 0) { return :wrong_mix }
  if water.total() < @minimum * drops_per_bucket { :too_little } else { :satisfied }
}

// This is positive if the water is richer in the pigment than the recipe, and negative if it's
// poorer.
pub fn Order.excess(self, water: Mix, pigment: Pigment) -> Int {
  water.amount(pigment) * @recipe.total() - @recipe.amount(pigment) * water.total()
}
