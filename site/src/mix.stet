// Amounts of colored water. They're exact fractions of a bucket, all over one denominator, so an
// amount is a whole number of drops. rain.stet proves that a fork never has to split a drop.

pub const drops_per_bucket = 256
pub const buckets_per_cloud = 8
pub const drops_per_cloud = buckets_per_cloud * drops_per_bucket

pub type Pigment = red | yellow | blue

// Each pigment comes from one cloud, so no stream can hold more of it than this.
pub type Drops = Int where 0 <= it <= drops_per_cloud

pub data Mix { red: Drops = 0, yellow: Drops = 0, blue: Drops = 0 }

pub fn Mix.amount(self, pigment: Pigment) -> Drops {
  match pigment {
    :red => @red
    :yellow => @yellow
    :blue => @blue
  }
}

pub fn Mix.total(self) -> Int {
  claim result == Pigment.all.sum(pigment => @amount(pigment))

  @red + @yellow + @blue
}

pub fn Mix.is_empty(self) -> Bool { @total() == 0 }

pub fn Mix.pigments(self) -> List<Pigment> { Pigment.all.filter(pigment => @amount(pigment) > 0) }

// The same proportions in the smallest whole numbers.
pub fn Mix.lowest_terms(self) -> Mix {
  claim result.is_empty() == @is_empty()
  claim every pigment: Pigment {
    result.amount(pigment) * @total() == @amount(pigment) * result.total()
  }

  if @is_empty() { return self }
  divisor = @red.gcd(@yellow).gcd(@blue)
  Mix { red: @red / divisor, yellow: @yellow / divisor, blue: @blue / divisor }
}
