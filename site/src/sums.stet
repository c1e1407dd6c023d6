// The figures of the running sum and of the appeal's savings, each with its depth. Every depth is
// the difference between two readings of the gauge, which is what makes them add up.
import ./depth { inches_of }
import ./retrial { Retrial }

pub type CountAndDepth { pub readonly count: Int, pub readonly inches: Int }
  // A depth is less than an inch from its count, so a count of 0 is 0 inches.
  claim @count >= 0 and @inches >= 0 and -40 < 40 * @inches - @count < 40

fn between_readings(lower: Size, higher: Size) -> CountAndDepth {
  require lower <= higher

  CountAndDepth { count: higher - lower, inches: inches_of(higher) - inches_of(lower) }
}

pub type Sum {
  pub readonly real: CountAndDepth,
  pub readonly gap: CountAndDepth,  // What's yet to land, or else what was counted again.
  pub readonly official: CountAndDepth,
}
  // It adds up in feathers and in inches.
  claim if @is_falling() {
    @real.count - @gap.count == @official.count and @real.inches - @gap.inches == @official.inches
  } else {
    @real.count + @gap.count == @official.count and @real.inches + @gap.inches == @official.inches
  }

pub fn Sum.is_falling(self) -> Bool { @official.count < @real.count }

// `feathers` is how many the quilt let go, including any that haven't landed.
pub fn Sum.new(feathers: Size, official: Size) -> Sum {
  // The real feathers' depth owes nothing to the total, so it stays the same all night.
  claim result.real.count == feathers and result.real.inches == feathers / 40
  claim result.official.count == official and result.official.inches == official / 40

  Sum {
    real: between_readings(0, feathers),
    gap: between_readings(min(feathers, official), max(feathers, official)),
    official: between_readings(0, official),
  }
}

pub type Savings {
  pub readonly confiscated: CountAndDepth,
  pub readonly shortfall: CountAndDepth,
  pub readonly saved: CountAndDepth,
}
  // They add up in feathers and in inches.
  claim @confiscated.count + @shortfall.count == @saved.count
  claim @confiscated.inches + @shortfall.inches == @saved.inches

pub fn Savings.new(rerun: Retrial) -> Savings {
  // The claims work out the two nights' official totals for themselves, apart from the code.
  spec retried_total = rerun.morning.official_total()
  spec first_total = retried_total + rerun.confiscated + rerun.shortfall
  claim result.confiscated.count == rerun.confiscated and result.shortfall.count == rerun.shortfall
  claim result.confiscated.inches == first_total / 40 - (first_total - rerun.confiscated) / 40

  // The depth saved is the fall in the official depth.
  claim result.saved.inches == first_total / 40 - retried_total / 40

  retried_total = rerun.morning.official_total()
  first_total = retried_total + rerun.saved()
  partway = first_total - rerun.confiscated
  Savings {
    confiscated: between_readings(partway, first_total),
    shortfall: between_readings(retried_total, partway),
    saved: between_readings(retried_total, first_total),
  }
}
