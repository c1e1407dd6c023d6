// Where each feather is drawn, as it falls, lies and flies.
import math { pi }
import ./books { Books }
import ./layout { Arch, Point, arch_between, blend, place_in_pile, scatter }
import ./record { Shop, shop_count }
import ./script { first_landing, phase }

pub data Perch { shop: Shop = 0, place: Point = Point {} }

pub data Pose {
  place: Point,
  degrees: F64,
  scale: F64 = 1.0,
  thrower: Shop? = none,  // Who threw it, while it's in the air.
}

pub fn Pose.transform(self) -> Text {
  "translate({@place.text()}) rotate({@degrees.to_fixed(0)}) scale({@scale.to_fixed(2)})"
}

const quilt = Point { x: 430.0, y: 225.0 }

// Where each feather lies according to the books.
pub fn perches(books: Books) -> List<Perch> {
  claim are_perched(result, books, shop_count)

  var found = List.filled(books.trails.size, Perch {})
  for index, account in books.accounts {
    shop = Shop(index)
    for below, feather in account.pile {
      invariant are_perched(found, books, index)
      invariant every other in account.pile[..below] { found[other].shop == shop }

      found[feather] = Perch { shop, place: place_in_pile(shop, below) }
    }
  }

  found
}

// Whether the feathers of the first `shops` piles each have a perch on their own roof.
spec fn are_perched(found: [Perch], books: Books, shops: Int) -> Bool {
  found.size == books.trails.size and every shop in 0..shop_count {
    shop >= shops or every feather in books.accounts[shop].pile { found[feather].shop == shop }
  }
}

pub fn resting(feather: Int, place: Point) -> Pose {
  Pose { place, degrees: 70.0 * scatter(feather, 1) - 55.0 }
}

// `shake` is how far that chapter has played. Each feather touches down as the books enter it.
pub fn falling(feather: Int, feathers: Int, perch: Perch, shake: F64) -> Pose {
  landing = first_landing + (1.0 - first_landing) * F64(feather + 1) / F64(feathers)
  fallen = phase(shake, 0.06 + 0.12 * scatter(feather, 2), landing)
  start = quilt
    + Point { x: 110.0 * scatter(feather, 3) - 55.0, y: 50.0 * scatter(feather, 4) - 25.0 }
  spread = 1.0 - (1.0 - fallen).powi(3)
  sway = (fallen * 11.0 + 6.0 * scatter(feather, 5)).sin() * (fallen * pi).sin()
  puff = 110.0 * scatter(feather, 6) * (spread * pi).sin()
  Pose {
    place: Point {
      x: blend(start, perch.place, spread).x + 30.0 * sway,
      y: blend(start, perch.place, fallen).y - puff,
    },
    degrees: resting(feather, perch.place).degrees - 60.0 * sway,
    scale: phase(fallen, 0.0, 0.03) + 0.5 * (fallen * pi).sin(),
  }
}

// `flown` is how far the round has played. A feather that keeps its roof doesn't move.
pub fn flying(feather: Int, from: Perch, to: Perch, flown: F64) -> Pose {
  // They leave the shovel at slightly different times, which strings the load out along its arc.
  delay = 0.25 * scatter(feather, 7)
  share = phase(flown, delay, delay + 0.75)
  if from.shop == to.shop or share == 0.0 { return resting(feather, from.place) }

  route = arch_between(from.shop, to.shop)
  rise = max(40.0, blend(from.place, to.place, 0.5).y - route.at(0.5).y)
  path = Arch { start: from.place, end: to.place, rise: rise + 44.0 * scatter(feather, 8) - 22.0 }
  Pose {
    place: path.at(share),
    degrees: resting(feather, to.place).degrees + 360.0 * share,
    scale: 1.0 + 0.6 * (share * pi).sin(),
    thrower: from.shop,
  }
}
