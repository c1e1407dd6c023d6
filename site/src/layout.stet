// Where things go in the picture of the street, which is 1000 units wide and 800 high.
import ./record { Shop }

pub data Point { x: F64 = 0.0, y: F64 = 0.0 }
pub Point is vector

pub fn Point.text(self) -> Text { "{@x.to_fixed(1)} {@y.to_fixed(1)}" }

// The roofs are level, so that the piles on them can be read as a bar chart.
pub const roof_y = 590.0
pub const town_hall_x = 922.0

pub fn shop_x(shop: Shop) -> F64 { 74.0 + 120.0 * F64(shop) }

// A fixed number from 0 to 1 that looks random. It's for scenery, and never feeds a figure.
pub fn scatter(index: Int, salt: Int) -> F64 {
  (F64(index * 127 + salt * 311).sin() * 43758.5453).floor_mod(1.0)
}
