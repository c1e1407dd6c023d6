// The figures of the running sum and of the appeal's savings, each with its depth. Every depth is
// the difference between two readings of the gauge, which is what makes them add up.
import ./depth { inches_of }
import ./retrial { Retrial }

pub type Figure { pub readonly count: Int, pub readonly inches: Int }
  // A depth is less than an inch from its count, so a count of 0 is 0 inches.
  claim @count >= 0 and @inches >= 0 and -40 < 40 * @inches - @count < 40

fn between(lower: Size, higher: Size) -> Figure {
  require lower <= higher

  Figure { count: higher - lower, inches: inches_of(higher) - inches_of(lower) }
}

pub type Sum {
  pub readonly real: Figure,
  pub readonly gap: Figure,  // What's yet to land, or else what was counted again.
  pub readonly official: Figure,
}
  // It adds up in feathers and in inches.
  claim if @is_falling() {
    @real.count - @gap.count == @official.count and @real.inches - @gap.inches == @official.inches
  } else {
    @real.count + @gap.count == @official.count and @real.inches + @gap.inches == @official.inches
  }

pub fn Sum.is_falling(self) -> Bool { @official.count < @real.count }

// `feathers` is how many the quilt let go, including any that haven't landed.
pub fn Sum.new(feathers: Size, official: Size) -> Sum {
  // The real feathers' depth owes nothing to the total, so it stays the same all night.
  claim result.real.count == feathers and result.real.inches == feathers / 40
  claim result.official.count == official and result.official.inches == official / 40

  Sum {
    real: between(0, feathers),
    gap: between(min(feathers, official), max(feathers, official)),
    official: between(0, official),
  }
}

pub type Savings {
  pub readonly confiscated: Figure,
  pub readonly shortfall: Figure,
  pub readonly saved: Figure,
}
  // They add up in feathers and in inches.
  claim @confiscated.count + @shortfall.count == @saved.count
  claim @confiscated.inches + @shortfall.inches == @saved.inches

pub fn Savings.new(rerun: Retrial) -> Savings {
  spec after = rerun.morning.official_total()
  spec before = after + rerun.confiscated + rerun.shortfall
  claim result.confiscated.count == rerun.confiscated and result.shortfall.count == rerun.shortfall
  claim result.confiscated.inches == before / 40 - (before - rerun.confiscated) / 40

  // The depth saved is the fall in the official depth.
  claim result.saved.inches == before / 40 - after / 40

  retried_total = rerun.morning.official_total()
  first_total = retried_total + rerun.saved()
  partway = first_total - rerun.confiscated
  Savings {
    confiscated: between(partway, first_total),
    shortfall: between(retried_total, partway),
    saved: between(retried_total, first_total),
  }
}
