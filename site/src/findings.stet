// What an inquiry can work out from the record: who is to blame, and where the snow went.
import ./books { Books }
import ./record { Shop, Throw, shop_count, shovelfuls_along, thrown_along }

// All the traffic from one roof to another.
pub data Route { from: Shop, to: Shop, shovelfuls: Int, feathers: Int }

// The shop whose throwing caused the most recounts. A tie convicts nobody.
pub fn culprit(books: Books) -> Shop? {
  claim every shop: Shop {
    (result == shop) == every other in 0..shop_count {
      other == shop or books.accounts[other].thrown < books.accounts[shop].thrown
    }
  }

  Shop.of(try sole_largest(books.accounts.map(account => account.thrown)))
}

// The feather that was counted more often than any other, if there is one.
pub fn most_counted(books: Books) -> Int? {
  claim if result is some(feather) { 0 <= feather < books.trails.size }
  claim every feather in 0..books.trails.size {
    (result == feather) == every other in 0..books.trails.size {
      other == feather or books.trails[other].size < books.trails[feather].size
    }
  }

  sole_largest(books.trails.map(trail => Int(trail.size)))
}

// All the feathers, starting with the most counted.
pub fn by_times_counted(books: Books) -> List<Int> {
  claim is_permutation(result, range_list(0, books.trails.size))
  claim every rank in 1..result.size {
    books.trails[result[rank - 1]].size >= books.trails[result[rank]].size
  }

  feathers = List.filled_by(books.trails.size, feather => Int(feather))
  feathers.sorted_by(feather => -Int(books.trails[feather].size))
}

fn sole_largest(numbers: [Int]) -> Int? {
  places = List.filled_by(numbers.size, at => at)
  places.find_where(at => places.all(other => other == at or numbers[other] < numbers[at]))
}

// The routes that these throws took, in the order that they were first used.
pub fn routes(throws: [Throw]) -> List<Route> {
  // The flow chart leaves out no recount, and invents none.
  claim result.sum(route => route.feathers) == throws.sum(throw => throw.size)
  claim charts(result, throws)

  var found = List<Route>()
  for done, throw in throws {
    invariant charts(found, throws[..done])
    invariant every later in 0..found.size {
      every earlier in 0..later {
        found[earlier].from != found[later].from or found[earlier].to != found[later].to
      }
    }

    if found.find_where(route => route.from == throw.from and route.to == throw.to) is some(at) {
      found[at].shovelfuls += 1
      found[at].feathers += throw.size
    } else {
      found.push(Route { from: throw.from, to: throw.to, shovelfuls: 1, feathers: throw.size })
    }
  }

  found
}

// A route is listed once if it was used, and otherwise not at all. It has just its own shovelfuls,
// and their feathers.
spec fn charts(listed: [Route], throws: [Throw]) -> Bool {
  is_each_listed_once = every from: Shop {
    every to: Shop {
      listed.count(route => route.from == from and route.to == to)
        == min(1, shovelfuls_along(from, to, throws))
    }
  }

  is_each_listed_once and every route in listed {
    route.feathers == thrown_along(route.from, route.to, throws)
      and route.shovelfuls == shovelfuls_along(route.from, route.to, throws)
  }
}

// The route that carried the most feathers, or all those that tie for it.
pub fn busiest(among: [Route]) -> List<Route> {
  claim every route: Route {
    result.has(route)
      == (among.has(route) and every other in among { other.feathers <= route.feathers })
  }

  claim result.is_empty() == among.is_empty()

  // No route is made to tie with itself.
  claim every route in result {
    result.count(other => other == route) == among.count(other => other == route)
  }

  heaviest = among.max_by(route => route.feathers) else return []
  among.filter(route => route.feathers == heaviest.feathers)
}

// The official total once the quilt is shaken, and then after each round up to `last_round`.
pub fn running_totals(falls: [Shop], throws: [Throw], last_round: Int) -> List<Int> {
  claim result.size == last_round + 1
  claim every round, total in result { total == entered_by(round, falls, throws) }

  List.filled_by(last_round + 1, round => {
    falls.size + throws.filter(throw => throw.round <= round).sum(throw => throw.size)
  })
}

pub spec fn entered_by(round: Int, falls: [Shop], throws: [Throw]) -> Int {
  falls.size + throws.sum(throw => if throw.round <= round { throw.size } else { 0 })
}
