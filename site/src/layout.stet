// Where things go in the picture of the street, and how large they are, in the picture's own units.
import ./record { Shop }

pub data Point { x: F64 = 0.0, y: F64 = 0.0 }
pub Point is vector

pub fn Point.text(self) -> Text { "{@x.to_fixed(1)} {@y.to_fixed(1)}" }

pub const picture_width = 1000
pub const picture_height = 800

// An SVG's viewBox for the picture, with the sky above `top` left out.
pub fn view_box(top: Int = 0) -> Text { "0 {top} {picture_width} {picture_height - top}" }

// The roofs are level, so that the piles on them can be read as a bar chart.
pub const roof_y = 590.0
pub const town_hall_x = 922.0

// The gauge stands on the middle of the town hall, and its ticks' labels are to its left. Their
// room must match `.tick` in gauge.css, at the size that it has on a phone.
pub const gauge_width = 56.0
const tick_room = 50.0
pub const ticks_left = town_hall_x - gauge_width / 2.0 - tick_room

pub fn shop_x(shop: Shop) -> F64 { 74.0 + 120.0 * F64(shop) }

// A fixed number from 0 to 1 that looks random. It's for scenery, and never feeds a figure.
pub fn scatter(index: Int, salt: Int) -> F64 {
  (F64(index * 127 + salt * 311).sin() * 43758.5453).floor_mod(1.0)
}

// The point that lies `share` of the way from `start` to `end`.
pub fn blend(start: Point, end: Point, share: F64) -> Point { start + (end - start) * share }

// Starts and ends gently, as `share` goes from 0 to 1.
pub fn eased(share: F64) -> F64 { share * share * (3.0 - 2.0 * share) }

const feathers_per_row = 8
const row_height = 8.0

// A pile's bar reaches this far to each side of its middle, and its count stands this far above it.
pub const pile_reach = 41
pub const pile_count_lift = 12

// A pile stands to the right of its roof's middle, which leaves room for the shopkeeper.
pub fn pile_x(shop: Shop) -> F64 { shop_x(shop) + 14.0 }
pub fn pile_height(feathers: Int) -> F64 { F64(feathers) * row_height / F64(feathers_per_row) }

// Where a feather lies when it has `below` others under it.
pub fn place_in_pile(shop: Shop, below: Int) -> Point {
  Point {
    x: pile_x(shop) + 9.5 * (F64(below % feathers_per_row) - F64(feathers_per_row - 1) / 2.0),
    y: roof_y - row_height * (F64(below / feathers_per_row) + 0.5),
  }
}

// A rounded arch from one point to another, whose middle is `rise` above them.
pub data Arch { start: Point, end: Point, rise: F64 }

// A throw to the left flies higher and wider, so that it doesn't hide the throw that it answers.
pub fn arch_between(from: Shop, to: Shop) -> Arch {
  Arch {
    start: Point { x: pile_x(from) + 16.0, y: roof_y },
    end: Point { x: pile_x(to) - 16.0, y: roof_y },
    rise: 130.0 + 38.0 * F64((to - from).abs()) + (if to < from { 48.0 } else { 0.0 }),
  }
}

// The point at `share` of the cubic curve that `path` draws.
pub fn Arch.at(self, share: F64) -> Point {
  blend(@start, @end, eased(share)) - Point { y: 4.0 * @rise * share * (1.0 - share) }
}

pub fn Arch.path(self) -> Text {
  lift = Point { y: @rise * 4.0 / 3.0 }
  "M{@start.text()} C{(@start - lift).text()} {(@end - lift).text()} {@end.text()}"
}
