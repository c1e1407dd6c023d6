import ./findings { busiest, routes }
import ./night { invent }

fn route_of(from: Shop, to: Shop, feathers: Int) -> Route {
  Route { from, to, shovelfuls: 9, feathers }
}

fn place_of(route: Route, piles: [Int]) -> (Int, Int) {
  label = labels_for([route], piles)[0]
  (label.middle(), label.baseline())
}

// The crown of the route from shop 4 to shop 5 is at 628, 422. Their piles are at 568 and 688.
test "a label stays put, is lifted a little or slides aside, as the pile under it grows" {
  route = route_of(4, 5, 623)
  expect place_of(route, [0, 0, 0, 0, 141, 0, 0]) == (628, 398)
  expect place_of(route, [0, 0, 0, 0, 151, 0, 0]) == (628, 388)
  expect place_of(route, [0, 0, 0, 0, 196, 0, 0]) == (705, 398)
  expect place_of(route, [0, 0, 0, 0, 0, 196, 0]) == (551, 398)
  expect place_of(route, [0, 0, 0, 0, 175, 175, 0]) == (628, 364)
}

test "every route's label is in the picture and over its crown, wherever the snow is heaped" {
  (from, to, heaped) = (each(all_shops), each(all_shops), each(all_shops))
  if from == to { return }
  route = route_of(from, to, 1146)
  for height in [0, 150, 200, 250, 350] {
    piles = all_shops.map(shop => if shop == heaped { height } else { 0 })
    area = labels_for([route], piles)[0].area
    expect 0 <= area.left and area.right <= 844 and 0 <= area.top
    expect area.left < whole(crown(route).x) < area.right and area.bottom < whole(crown(route).y)
  }
}

test "a night's labels are never far above their routes" (seed: Int) {
  set_time_limit(120s)
  case = invent(seed)
  for label in labels_for(busiest(routes(case.record.throws)), case.morning.piles_without([])) {
    expect 24 <= whole(crown(label.route).y) - label.baseline() <= 60
  }
}
