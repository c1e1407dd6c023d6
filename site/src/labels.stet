// The labels of the weather map's lit routes, and where each one goes.
import ./findings { Route }
import ./layout {
  Point, arch_between, pile_count_lift, pile_height, pile_reach, pile_x, roof_y, ticks_left,
}
import ./record { Shop, all_shops }

// A part of the picture, in whole units.
pub data Area { left: Int, right: Int, top: Int, bottom: Int }

pub data Label { route: Route, text: Text, area: Area }

pub fn Label.middle(self) -> Int { (@area.left + @area.right) / 2 }
pub fn Label.baseline(self) -> Int { @area.bottom - descent }

// Words get the room that they need on a phone, where their type is largest. These must match
// `.chart-label` in style.css, whose `--chart-text` is 29px there.
const ascent = 30
const descent = 9
const character_width = 15
const side_margin = 6

fn area_of(text: Str, middle: Int, baseline: Int) -> Area {
  reach = character_width * text.size / 2 + side_margin
  Area {
    left: middle - reach,
    right: middle + reach,
    top: baseline - ascent,
    bottom: baseline + descent,
  }
}

fn whole(units: F64) -> Int { units.round().to_int() else panic("it's in the picture") }

// Each pile's bar and its count, as snow.stet draws them.
fn snow_areas(piles: [Int]) -> List<Area> {
  all_shops.filter(shop => piles[shop] > 0).flat_map(shop => pile_areas(shop, piles[shop]))
}

fn pile_areas(shop: Shop, feathers: Int) -> List<Area> {
  (middle, top) = (whole(pile_x(shop)), whole(roof_y - pile_height(feathers)))
  [
    Area { left: middle - pile_reach, right: middle + pile_reach, top, bottom: whole(roof_y) },
    area_of("{feathers}", middle, top - pile_count_lift),
  ]
}

spec fn do_not_overlap(one: Area, other: Area) -> Bool {
  one.right <= other.left
    or other.right <= one.left
    or one.bottom <= other.top
    or other.bottom <= one.top
}

pub fn labels_for(lit: [Route], piles: [Int]) -> List<Label> {
  claim is_permutation(result.map(label => label.route), lit)

  // No label touches a pile, a pile's count or another label.
  claim every label in result {
    every area in snow_areas(piles) { do_not_overlap(label.area, area) }
  }

  claim every later in 0..result.size {
    every earlier in 0..later { do_not_overlap(result[later].area, result[earlier].area) }
  }

  // Routes that tie may be neighbours, and then there's only room for their numbers.
  unit = if lit.size == 1 { " feathers" } else { "" }
  var obstacles = snow_areas(piles), placed = List<Label>()

  // The lowest goes first, since a label can only be lifted.
  for route in lit.sorted_by(route => -whole(crown(route).y)) {
    text = "{route.feathers.with_commas()}{unit}"
    usual = area_of(text, whole(crown(route).x), whole(crown(route).y) - 24)
    area = nearest_clear(usual, obstacles)
    obstacles.push(area)
    placed.push(Label { route, text, area })
  }

  placed
}

fn crown(route: Route) -> Point { arch_between(route.from, route.to).at(0.5) }

// This is enough to pass a pile, and still reach over the route.
const longest_slide = 108

// A lift takes a label away from its route, so it counts for three times as much as a slide.
fn nearest_clear(usual: Area, obstacles: [Area]) -> Area {
  claim every obstacle in obstacles { do_not_overlap(result, obstacle) }

  room_to_right = whole(ticks_left) - usual.right
  var places = List<Area>()
  for slide in max(-longest_slide, -usual.left)..=min(longest_slide, room_to_right) {
    slid = Area { ..usual, left: usual.left + slide, right: usual.right + slide }
    places.push(lifted_clear(slid, obstacles))
  }

  places.min_by(area => (area.left - usual.left).abs() + 3 * (usual.top - area.top))
    else panic("a label is narrower than the street")
}

fn lifted_clear(area: Area, obstacles: [Area]) -> Area {
  claim every obstacle in obstacles { do_not_overlap(result, obstacle) }

  in_line = obstacles.filter(other => other.left < area.right and area.left < other.right)
  bottom = min(area.bottom, in_line.map(other => other.top).min() else area.bottom)
  Area { ..area, top: bottom - (area.bottom - area.top), bottom }
}
