import ./night { invent }
import ./script { scene_after }

fn is_near(one: Point, other: Point) -> Bool { (one.x - other.x).hypot(one.y - other.y) < 0.01 }

fn perch(shop: Shop, below: Int) -> Perch { Perch { shop, place: place_in_pile(shop, below) } }

test "a thrown feather starts on one pile and ends on the other" (feather: u8, below: u8) {
  (from, to) = (perch(each(0, 6), below), perch(3, 20))
  expect is_near(flying(feather, from, to, 0.0).place, from.place)
  expect is_near(flying(feather, from, to, 1.0).place, to.place)
  expect flying(feather, from, to, 0.5).thrower == from.shop
}

test "the first of two feathers lands three quarters of the way through the shake" {
  roof = perch(2, 0)
  expect is_near(falling(0, 2, roof, 0.75).place, roof.place)
  expect not is_near(falling(0, 2, roof, 0.7).place, roof.place)
  expect not is_near(falling(1, 2, roof, 0.75).place, roof.place)
}

test "the feathers in the air are just those of the round's shovelfuls" (seed: Int, pick: u8) {
  set_time_limit(120s)
  case = invent(seed)
  round = case.last_round() - pick % case.last_round()
  scene = scene_after(case.record, case.record.falls.size, round - 1)
  landings = perches(scene.next_books)
  var loads = Map<(Shop, Shop), Int>()
  for feather, start in perches(scene.books) {
    end = landings[feather]
    match flying(feather, start, end, 0.5).thrower {
      some(shop) => loads.get_or_insert((shop, end.shop), 0) += 1
      none => expect start == end
    }
  }

  throws = case.record.throws.filter(throw => throw.round == round)
  expect loads == Map.of(throws, throw => ((throw.from, throw.to), Int(throw.size)))
}

test "every feather has a place of its own, above the roof that it lies on" (seed: Int) {
  set_time_limit(120s)
  found = perches(invent(seed).morning)
  expect Set.of(found.map(spot => spot.place.text())).size == found.size

  // The first roof runs from 17 to 131, and each of the others starts 120 further on.
  for spot in found {
    expect 17.0 < spot.place.x - 120.0 * F64(spot.shop) < 131.0 and 0.0 < spot.place.y < 590.0
  }
}
