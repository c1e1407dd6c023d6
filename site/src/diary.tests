import ./night { invent }
import ./record { Shop }

// In case 1810 the baker is shop 1, the barber is 2 and the pawnshop is 4.
fn trail_through(shops: [Shop]) -> List<Arrival> {
  List.filled_by(shops.size, round => Arrival { shop: shops[round], round })
}

test "a diary says who threw the feather, who got it, and whether they had met" {
  lines = entries(invent(1810), trail_through([1, 2, 4, 1, 2, 1]))
    .map(entry => "{entry.time} {entry.text}")
  expect lines == [
    "9:00 pm Falls from the quilt onto the baker, and is counted. Fair enough.",
    "9:09 pm Flung by the baker onto the barber. Entered as “fresh growth on top”.",
    "9:18 pm Lobbed by the barber onto the pawnshop. Entered as “new snow, never used”.",
    "9:27 pm Tipped by the pawnshop’s sign onto the baker. Not recognised.",
    "9:36 pm Heaved by the baker onto the barber. Not recognised.",
    "9:45 pm Dumped by the barber onto the baker. Has been here twice before.",
  ]
}

test "a summary fits a quiet night, a one-way trip and a round trip" {
  case = invent(1810)
  expect summary(case, trail_through([2]))
    == "It lay on the barber’s roof all night, and saw nothing."
  expect summary(case, trail_through([1, 2]))
    == "It was thrown once, saw two roofs, and ended up on the barber’s."
  expect summary(case, trail_through([1, 2, 1]))
    == "It was thrown twice, saw two roofs, and ended up back where it started."
}
