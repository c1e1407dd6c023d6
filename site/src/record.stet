// The record of one night. Every chart, caption and figure on the page is worked out from it.

pub const shop_count = 7

// A shop is known by its place in the street, counting from the left.
pub type Shop = Int where 0 <= it < shop_count

pub const all_shops = List.filled_by(shop_count, shop => Shop(shop))

// One shovelful, which is the top `size` feathers on a roof. The quilt is shaken in round 0, and
// shovelfuls that share a later round are in the air together.
pub data Throw { round: Int, from: Shop, to: Shop, size: Size } where from != to

pub type Record {
  // The roof that each feather first fell on. A feather is known by its place in this list.
  pub readonly falls: List<Shop>,
  pub readonly throws: List<Throw>,
}
  claim is_orderly(@throws)

pub fn Record.new(take falls: List<Shop>, take throws: List<Throw>) -> Record {
  proved require is_orderly(throws)

  Record { falls, throws }
}

// The rounds come in order, and no shop is in two of one round's shovelfuls. That's what lets them
// fly together.
pub spec fn is_orderly(throws: [Throw]) -> Bool {
  every at, later in throws {
    later.round >= 1 and every before in 0..at {
      earlier = throws[before]
      earlier.round < later.round
        or (earlier.round == later.round
          and share_no_shop((earlier.from, earlier.to), (later.from, later.to)))
    }
  }
}

pub spec fn share_no_shop(one: (Shop, Shop), other: (Shop, Shop)) -> Bool {
  one.0 != other.0 and one.0 != other.1 and one.1 != other.0 and one.1 != other.1
}

// These say what a shop's or a route's figures should be, for the claims about them.
pub spec fn fallen_on(shop: Shop, falls: [Shop]) -> Int { falls.count(roof => roof == shop) }

pub spec fn thrown_at(shop: Shop, throws: [Throw]) -> Int {
  throws.sum(throw => if throw.to == shop { throw.size } else { 0 })
}

pub spec fn thrown_by(shop: Shop, throws: [Throw]) -> Int {
  throws.sum(throw => if throw.from == shop { throw.size } else { 0 })
}

pub spec fn held_by(shop: Shop, falls: [Shop], throws: [Throw]) -> Int {
  fallen_on(shop, falls) + thrown_at(shop, throws) - thrown_by(shop, throws)
}

// Whether each shovelful has at least one feather, and no more than its roof holds by then.
pub spec fn never_overdraws(falls: [Shop], throws: [Throw]) -> Bool {
  last = throws.last() else return true
  earlier = throws[..throws.size - 1]
  never_overdraws(falls, earlier) and 1 <= last.size <= held_by(last.from, falls, earlier)
}

pub spec fn thrown_along(from: Shop, to: Shop, throws: [Throw]) -> Int {
  claim if shovelfuls_along(from, to, throws) == 0 { result == 0 }

  throws.sum(throw => if throw.from == from and throw.to == to { throw.size } else { 0 })
}

pub spec fn shovelfuls_along(from: Shop, to: Shop, throws: [Throw]) -> Int {
  throws.count(throw => throw.from == from and throw.to == to)
}

// The feathers on a roof, from the bottom up. They first lie in the order that they fell.
pub spec fn pile_on(shop: Shop, falls: [Shop], throws: [Throw]) -> [Int] {
  last =
    throws.last() else return range_list(0, falls.size).filter(feather => falls[feather] == shop)
  earlier = throws[..throws.size - 1]
  load = top_of(pile_on(last.from, falls, earlier), last.size)
  shovelled(shop, pile_on(shop, falls, earlier), last, load)
}

pub spec fn top_of(pile: [Int], size: Int) -> [Int] {
  pile[(pile.size - size).clamp(0, pile.size)..]
}

// A shop's pile, once `load` has left the top of the thrower's and landed upside down.
pub spec fn shovelled(shop: Shop, pile: [Int], throw: Throw, load: [Int]) -> [Int] {
  if shop == throw.from {
    pile[..max(0, pile.size - load.size)]
  } else if shop == throw.to {
    pile + load.reversed()
  } else {
    pile
  }
}

pub proof fn nobody_throws_and_catches(throws: [Throw], round: Int, shop: Shop) {
  require is_orderly(throws)

  spec together = throws.filter(throw => throw.round == round)
  claim thrown_by(shop, together) == 0 or thrown_at(shop, together) == 0

  if throws.find_where(throw => throw.round == round and throw.from == shop) is some(at) {
    prove every other in 0..throws.size { throws[other].round != round or throws[other].to != shop }
  }
}

pub proof fn next_round_comes_next(throws: [Throw], round: Int) {
  require is_orderly(throws)
  claim throws.filter(throw => throw.round <= round)
      + throws.filter(throw => throw.round == round + 1)
    == throws.filter(throw => throw.round <= round + 1)

  if throws.last() is some(last) {
    earlier = throws[..throws.size - 1]
    next_round_comes_next(earlier, round)
  }
}
