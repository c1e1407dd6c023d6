// The town's rate of exchange between feathers and snow.

pub const feathers_per_inch = 40
pub const feathers_per_foot = 12 * feathers_per_inch

// A depth is always rounded down to the inch, as in "9 ft 1 in".
pub fn depth(feathers: Int) -> Text {
  spec whole_inches = feathers / 40
  claim if feathers >= 0 and whole_inches < 12 { result == "{whole_inches} in" }
  claim if whole_inches >= 12 and whole_inches % 12 == 0 { result == "{whole_inches / 12} ft" }
  claim if whole_inches >= 12 and whole_inches % 12 != 0 {
    result == "{whole_inches / 12} ft {whole_inches % 12} in"
  }

  (feet, inches) = (feathers / feathers_per_foot, feathers % feathers_per_foot / feathers_per_inch)
  if feet == 0 {
    "{inches} in"
  } else if inches == 0 {
    "{feet} ft"
  } else {
    "{feet} ft {inches} in"
  }
}

expect depth(39) == "0 in"
expect depth(479) == "11 in"
expect depth(480) == "1 ft"
expect depth(4360) == "9 ft 1 in"
