import ./books { replay }
import ./feuds { Feuds }
import ./record { Record, Throw }

// A night that's small enough to add up by hand. Its 280 feathers are counted 985 times.
fn small_night() -> Night {
  var falls = List<Shop>()
  for shop, feathers in [100, 20, 10, 60, 15, 45, 30] { falls.grow_by(feathers, Shop(shop)) }
  rows: List<(Int, Shop, Shop, Size)> = [
    (1, 0, 1, 90), (2, 1, 2, 100), (3, 2, 0, 105), (4, 0, 1, 110), (5, 4, 3, 10), (5, 1, 2, 115),
    (6, 3, 4, 50), (7, 5, 6, 40), (8, 6, 5, 35), (9, 2, 6, 30), (10, 4, 0, 20),
  ]
  throws = rows.map(((round, from, to, size)) => Throw { round, from, to, size })
  duels: List<Duel> = [
    Duel { shops: (3, 4), grievance: "a hat", first_round: 5 },
    Duel { shops: (5, 6), grievance: "a cat", first_round: 7 },
  ]
  Night {
    seed: 0,
    street_name: "Test Street",
    street: [:baker, :barber, :pawnshop, :tailor, :florist, :chemist, :psychic],
    feuds: Feuds(ring: [0, 1, 2], duels: duels, brawl_round: 9, brawls: []),
    record: Record(falls, throws),
    morning: replay(falls, throws),
    culprit: 1,
    star: 0,
  }
}

fn highlights(chapter: Chapter) -> Text {
  pieces = caption(small_night(), chapter).body.split('*').list().map(piece => Text(piece))
  List.filled_by(pieces.size / 2, at => pieces[2 * at + 1]).join(" | ")
}

expect highlights(:opening) == "two feet of snow | only once"
expect highlights(:shake) == "280"
expect highlights(:survey) == "10 | 100 | 7 in"
expect highlights(:baker) == "90 | barber | 370"
expect highlights(:barber) == "100 | pawnshop | 470"
expect highlights(:pawnshop) == "105 | baker | 575"
expect highlights(:ring) == "4 | 1 ft 5 in"
expect highlights(:first_duel) == "tailor | florist | 2 | 60"
expect highlights(:second_duel) == "chemist | psychic | 2 | 75"
expect highlights(:brawl) == "2 | 2 ft"
expect highlights(:morning) == "11 | 9 | barber | pawnshop | 215 | 280"
expect highlights(:audit) == "985 | 705 | 280 | 0"
expect highlights(:verdict) == "barber | twice | 215 | 5 in | 7 in"
expect highlights(:sentence) == "280 | barber"
expect caption(small_night(), :first_duel).witness == 4
expect caption(small_night(), :verdict).title == "It was the barber"

test "every seed has all of its captions, and leaves nothing unexplained" (seed: Int) {
  set_time_limit(120s)
  case = night.invent(seed)
  for chapter in Chapter.all {
    body = caption(case, chapter).body
    expect body.bytes.count(byte => byte == '*') % 2 == 0

    // The captions put their nouns in the plural.
    expect not body.contains("*1*")
  }

  expect caption(case, :audit).body.ends_with("unexplained: *0*.")
}
