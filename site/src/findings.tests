import ./books { replay }

fn throw(from: Shop, to: Shop, size: Size) -> Throw { Throw { round: 1, from, to, size } }

test "the culprit threw the most feathers, and not the most shovelfuls" {
  books = replay([0, 0, 4, 4, 4], [throw(0, 1, 1), throw(0, 1, 1), throw(4, 1, 3)])
  expect culprit(books) == 4
}

test "a tie convicts nobody, and nor does a quiet night" {
  expect culprit(replay([0], [throw(0, 1, 1), throw(1, 0, 1)])) is none
  expect culprit(replay([0], [])) is none
}

test "the most counted feather has to be alone at the top" {
  expect most_counted(replay([0, 0, 0], [throw(0, 1, 2)])) is none
  expect most_counted(replay([0, 0, 0], [throw(0, 1, 2), throw(1, 2, 1)])) == 1
}

test "each direction between two roofs is a route of its own" {
  expect routes([throw(0, 1, 5), throw(1, 0, 2), throw(0, 2, 1), throw(0, 1, 4)]) == [
    Route { from: 0, to: 1, shovelfuls: 2, feathers: 9 },
    Route { from: 1, to: 0, shovelfuls: 1, feathers: 2 },
    Route { from: 0, to: 2, shovelfuls: 1, feathers: 1 },
  ]
}

test "the busiest route carried the most feathers, and shares the title in a tie" {
  throws = [throw(0, 1, 2), throw(0, 1, 2), throw(1, 0, 5), throw(2, 3, 1), throw(0, 1, 1)]
  expect busiest(routes(throws[..4])).map(route => (route.from, route.to)) == [(1, 0)]
  expect busiest(routes(throws)).map(route => (route.from, route.to)) == [(0, 1), (1, 0)]
  expect busiest([]).is_empty()
}
