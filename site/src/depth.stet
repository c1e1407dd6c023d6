// The town's rate of exchange between feathers and snow.

pub const feathers_per_inch = 40
pub const feathers_per_foot = 12 * feathers_per_inch

// What a gauge reads, which is always rounded down.
pub fn inches_of(feathers: Int) -> Int { feathers / feathers_per_inch }

// A reading in words. A difference between two readings is in sums.stet.
pub fn depth(feathers: Int) -> Text {
  claim result == feet_and_inches(feathers / 40)

  feet_and_inches(inches_of(feathers))
}

// As in "9 ft 1 in".
pub fn feet_and_inches(whole_inches: Int) -> Text {
  claim if 0 <= whole_inches < 12 { result == "{whole_inches} in" }
  claim if whole_inches >= 12 and whole_inches % 12 == 0 { result == "{whole_inches / 12} ft" }
  claim if whole_inches >= 12 and whole_inches % 12 != 0 {
    result == "{whole_inches / 12} ft {whole_inches % 12} in"
  }

  (feet, inches) = (whole_inches / 12, whole_inches % 12)
  if feet == 0 {
    "{inches} in"
  } else if inches == 0 {
    "{feet} ft"
  } else {
    "{feet} ft {inches} in"
  }
}

expect depth(39) == "0 in"
expect depth(479) == "11 in"
expect depth(480) == "1 ft"
expect depth(4360) == "9 ft 1 in"
