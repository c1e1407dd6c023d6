// Where the feathers really are, and what the shopkeepers have written down about them.
import ./record {
  Shop, Throw, fallen_on, pile_on, shop_count, shovelled, thrown_at, thrown_by, top_of,
}

pub data Account {
  pile: List<Int> = [],  // The feathers on the roof, from the bottom up.
  entered: Int = 0,      // The arrivals that the ledger calls fresh snow.
  thrown: Int = 0,       // The feathers that were sent on to a neighbour.
}

pub data Arrival { shop: Shop, round: Int }

pub type Books {
  pub readonly accounts: List<Account>,
  pub readonly trails: List<List<Arrival>>,  // Each feather's arrivals, in order.
}
  claim @accounts.size == shop_count
  // Every feather lies on exactly one roof, and nothing else does.
  claim every feather: Int {
    copies(feather, @accounts) == (if 0 <= feather < @trails.size { 1 } else { 0 })
  }
  claim @accounts.sum(account => account.pile.size) == @trails.size
  // A ledger overstates its roof by exactly what was thrown off that roof.
  claim every account in @accounts { account.entered == account.pile.size + account.thrown }
  // So the official total is the real one plus the recounts.
  claim @accounts.sum(account => account.entered)
    == @trails.size + @accounts.sum(account => account.thrown)
  // The feathers' own trails add up to that total too.
  claim @trails.sum(trail => trail.size) == @accounts.sum(account => account.entered)
  // A feather's trail ends at the roof that it lies on.
  claim every shop: Shop {
    every feather in @accounts[shop].pile {
      0 <= feather < @trails.size and @trails[feather].last()?.shop == shop
    }
  }
  // The trails visit each shop just as often as its ledger says.
  claim every shop: Shop { visits(shop, @trails) == @accounts[shop].entered }

spec fn visits(shop: Shop, trails: [List<Arrival>]) -> Int {
  trails.sum(trail => trail.count(arrival => arrival.shop == shop))
}

spec fn copies(feather: Int, accounts: [Account]) -> Int {
  accounts.sum(account => account.pile.count(other => other == feather))
}

pub fn Books.real_total(self) -> Int { @accounts.sum(account => account.pile.size) }
pub fn Books.recounts(self) -> Int { @accounts.sum(account => account.thrown) }

pub fn Books.official_total(self) -> Int {
  claim result == @real_total() + @recounts()

  @accounts.sum(account => account.entered)
}

// How many feathers lie on each roof while these shovelfuls fly. The books keep a shovelful on its
// thrower's roof until it lands, but a pile loses it at once.
pub fn Books.piles_without(self, airborne: [Throw]) -> List<Int> {
  // Every feather is in a pile or in the air, however many shovelfuls fly together.
  claim result.sum() + airborne.sum(throw => throw.size) == @real_total()
  claim result.size == shop_count
  claim every shop: Shop {
    result[shop] == @accounts[shop].pile.size - thrown_by(shop, airborne)
  }

  var piles = @accounts.map(account => Int(account.pile.size))
  for throw in airborne { piles[throw.from] -= throw.size }
  piles
}

fn Books.land(edit self, roof: Shop) {
  claim @trails.size == old @trails.size + 1 and all_thrown(self) == all_thrown(old self)
  claim every shop: Shop {
    @accounts[shop].entered == (old @accounts)[shop].entered + only_for(roof, shop, 1)
      and @accounts[shop].thrown == (old @accounts)[shop].thrown
  }

  claim @trails == old @trails + [[Arrival { shop: roof, round: 0 }]]
  claim every shop: Shop {
    pile = (old @accounts)[shop].pile
    @accounts[shop].pile == if shop == roof { pile + [old @trails.size] } else { pile }
  }

  @accounts[roof].pile.push(@trails.size)
  @accounts[roof].entered += 1
  @trails.push([Arrival { shop: roof, round: 0 }])
}

fn Books.move_top_feather(edit self, throw: Throw) {
  claim shows_move(old self, self, throw, 1)
  claim has_moved(old self, self, throw, 1)

  feather = @accounts[throw.from].pile.pop() else panic("a bare roof has nothing to throw")
  prove copies(feather, @accounts) == 0
  prove every shop: Shop { not @accounts[shop].pile.has(feather) }
  @accounts[throw.from].thrown += 1
  @accounts[throw.to].pile.push(feather)
  @accounts[throw.to].entered += 1
  @trails[feather].push(Arrival { shop: throw.to, round: throw.round })
}

// A shovelful turns over in the air, so the feather that was on top lands first.
fn Books.shovel(edit self, throw: Throw) {
  claim shows_move(old self, self, throw, throw.size)
  claim has_moved(old self, self, throw, throw.size)

  for moved in 0..throw.size {
    invariant shows_move(old self, self, throw, moved)
    invariant has_moved(old self, self, throw, moved)

    @move_top_feather(throw)
  }
}

// Whether the figures have changed by just the first `moved` feathers of a throw.
spec fn shows_move(before: Books, after: Books, throw: Throw, moved: Int) -> Bool {
  after.trails.size == before.trails.size
    and all_thrown(after) == all_thrown(before) + moved
    and every shop: Shop {
      (was, now) = (before.accounts[shop], after.accounts[shop])
      now.entered == was.entered + only_for(throw.to, shop, moved)
        and now.thrown == was.thrown + only_for(throw.from, shop, moved)
    }
}

// Whether the thrower's top `moved` feathers, and no others, have changed roofs and been recounted.
spec fn has_moved(before: Books, after: Books, throw: Throw, moved: Int) -> Bool {
  load = top_of(before.accounts[throw.from].pile, moved)
  are_piles_right = every shop: Shop {
    after.accounts[shop].pile == shovelled(shop, before.accounts[shop].pile, throw, load)
  }

  load.size == moved
    and are_piles_right
    and after.trails.size == before.trails.size
    and every feather, trail in before.trails {
      after.trails[feather] == carried(feather, trail, throw, load)
    }
}

spec fn carried(feather: Int, trail: [Arrival], throw: Throw, load: [Int]) -> [Arrival] {
  if load.has(feather) { trail + [Arrival { shop: throw.to, round: throw.round }] } else { trail }
}

// A feather arrives where it fell, and then wherever a shovelful that it's in is thrown.
pub spec fn trail_of(feather: Int, falls: [Shop], throws: [Throw]) -> [Arrival] {
  require 0 <= feather < falls.size

  last = throws.last() else return [Arrival { shop: falls[feather], round: 0 }]
  earlier = throws[..throws.size - 1]
  load = top_of(pile_on(last.from, falls, earlier), last.size)
  carried(feather, trail_of(feather, falls, earlier), last, load)
}

// Whether each shop's figures are what the record says fell on it, and was thrown at it and by it.
pub spec fn ledgers_match(books: Books, falls: [Shop], throws: [Throw]) -> Bool {
  every shop: Shop {
    books.accounts[shop].entered == fallen_on(shop, falls) + thrown_at(shop, throws)
      and books.accounts[shop].thrown == thrown_by(shop, throws)
  }
}

// Whether each feather lies just where the record puts it, and has been just where it says.
pub spec fn feathers_match(books: Books, falls: [Shop], throws: [Throw]) -> Bool {
  books.trails.size == falls.size
    and (every shop: Shop { books.accounts[shop].pile == pile_on(shop, falls, throws) })
    and (every feather, trail in books.trails { trail == trail_of(feather, falls, throws) })
}

// This is `recounts` in a proof's arithmetic, which can't overflow.
spec fn all_thrown(books: Books) -> Int { books.accounts.sum(account => account.thrown) }

spec fn only_for(chosen: Shop, shop: Shop, feathers: Int) -> Int {
  if shop == chosen { feathers } else { 0 }
}

// The books once these feathers have fallen and these shovelfuls have landed.
pub fn replay(falls: [Shop], throws: [Throw]) -> Books {
  claim result.real_total() == falls.size
  claim result.recounts() == throws.sum(throw => throw.size)
  claim result.official_total() == falls.size + throws.sum(throw => throw.size)
  claim ledgers_match(result, falls, throws)
  claim feathers_match(result, falls, throws)

  var books = after_shake(falls)
  for done, next in throws {
    invariant all_thrown(books) == throws[..done].sum(throw => throw.size)
    invariant ledgers_match(books, falls, throws[..done])
    invariant feathers_match(books, falls, throws[..done])

    books.shovel(next)
  }

  books
}

fn after_shake(falls: [Shop]) -> Books {
  claim result.trails.size == falls.size and all_thrown(result) == 0
  claim every shop: Shop {
    result.accounts[shop].entered == fallen_on(shop, falls) and result.accounts[shop].thrown == 0
  }

  claim feathers_match(result, falls, [])

  var books = Books { accounts: List.filled(shop_count, Account {}), trails: [] }
  for done, roof in falls {
    invariant books.trails.size == done and all_thrown(books) == 0
    invariant every shop: Shop {
      books.accounts[shop].entered == fallen_on(shop, falls[..done])
        and books.accounts[shop].thrown == 0
    }

    invariant every shop: Shop {
      books.accounts[shop].pile == range_list(0, done).filter(feather => falls[feather] == shop)
    }

    invariant every feather, trail in books.trails { trail == trail_of(feather, falls, []) }

    books.land(roof)
  }

  books
}
