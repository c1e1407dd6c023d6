fn is_near(one: Point, other: Point) -> Bool { (one.x - other.x).hypot(one.y - other.y) < 0.01 }

fn perch(shop: Shop, below: Int) -> Perch { Perch { shop, place: place_in_pile(shop, below) } }

test "a thrown feather starts on one pile and ends on the other" (feather: u8, below: u8) {
  (from, to) = (perch(each(0, 6), below), perch(3, 20))
  expect is_near(flying(feather, from, to, 0.0).place, from.place)
  expect is_near(flying(feather, from, to, 1.0).place, to.place)
  expect flying(feather, from, to, 0.5).thrower == from.shop
}

test "the first of two feathers lands three quarters of the way through the shake" {
  roof = perch(2, 0)
  expect is_near(falling(0, 2, roof, 0.75).place, roof.place)
  expect not is_near(falling(0, 2, roof, 0.7).place, roof.place)
  expect not is_near(falling(1, 2, roof, 0.75).place, roof.place)
}
