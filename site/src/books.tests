const there_and_back: List<Throw> = [
  Throw { round: 1, from: 0, to: 1, size: 2 },
  Throw { round: 2, from: 1, to: 0, size: 1 },
]

test "a shovelful comes off the top, turns over, and is entered as fresh snow" {
  books = replay([0, 0, 0, 1], there_and_back[..1])
  expect books.accounts[0] == Account { pile: [0], entered: 3, thrown: 2 }
  expect books.accounts[1] == Account { pile: [3, 2, 1], entered: 3, thrown: 0 }
  expect (books.real_total(), books.recounts(), books.official_total()) == (4, 2, 6)
}

test "a trail has each of its feather's arrivals" {
  books = replay([0, 0, 0, 1], there_and_back)
  expect books.trails.map(trail => trail.size) == [1, 3, 2, 1]
  expect books.trails[1].map(stop => (stop.shop, stop.round)) == [(0, 0), (1, 1), (0, 2)]
}

test "the books are empty until something falls" { expect replay([], []).official_total() == 0 }

test "each pile loses its own shovelful while several fly, and gains nothing yet" {
  airborne: List<Throw> = [
    Throw { round: 1, from: 0, to: 1, size: 2 },
    Throw { round: 1, from: 6, to: 2, size: 1 },
  ]
  expect replay([0, 0, 0, 1, 6], []).piles_without(airborne) == [1, 1, 0, 0, 0, 0, 0]
}
