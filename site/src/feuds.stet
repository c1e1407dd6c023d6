// Who throws at whom, and when.
import random { Rng }
import ./cast { Trade, ring_trades }
import ./record { Shop, Throw, share_no_shop, held_by, is_orderly, never_overdraws, shop_count }

// Two shops that throw at each other. Whichever has more snow takes the next turn.
pub data Duel { shops: (Shop, Shop), grievance: Text, first_round: Int }

pub type Feuds {
  pub readonly ring: List<Shop>,  // The baker, the barber and the pawnshop.
  pub readonly duels: List<Duel>,
  // From this round on, the old feuds take turns with new ones that cut across them.
  pub readonly brawl_round: Int,
  pub readonly brawls: List<List<(Shop, Shop)>>,
}
  claim never_clash(@ring, @duels, @brawls)

pub fn Feuds.new(
  take ring: List<Shop>,
  take duels: List<Duel>,
  brawl_round: Int,
  take brawls: List<List<(Shop, Shop)>>,
) -> Feuds {
  proved require never_clash(ring, duels, brawls)

  Feuds { ring, duels, brawl_round, brawls }
}

// No shop has two quarrels at once.
spec fn never_clash(ring: [Shop], duels: [Duel], brawls: [List<(Shop, Shop)>]) -> Bool {
  duels.all(duel => not ring.has(duel.shops.0) and not ring.has(duel.shops.1))
    and no_two_share_a_shop(duels.map(duel => duel.shops))
    and brawls.all(pairs => no_two_share_a_shop(pairs))
}

spec fn no_two_share_a_shop(pairs: [(Shop, Shop)]) -> Bool {
  every later in 0..pairs.size {
    every earlier in 0..later { share_no_shop(pairs[earlier], pairs[later]) }
  }
}

pub fn invent(edit rng: Rng, street: [Trade]) -> Feuds {
  ring =
    ring_trades.map(trade => Shop(street.find(trade) else panic("the ring is in every street")))
  others = shuffled_shops(edit rng).filter(shop => not ring.has(shop))
  var duels = List<Duel>(), round = rng.between(11, 13)
  for at, grievance in rng.sample(cast.grievances, others.size / 2) {
    duels.push(Duel { shops: (others[2 * at], others[2 * at + 1]), grievance, first_round: round })
    round += rng.between(7, 9)
  }

  Feuds(ring, duels, round, List.filled_by(2, _ => pair_off(edit rng)))
}

fn shuffled_shops(edit rng: Rng) -> List<Shop> {
  claim result.size == shop_count and result.all_distinct(shop => shop)

  var shops = List.filled_by(shop_count, place => Shop(place))
  rng.shuffle(edit shops)
  shops
}

fn pair_off(edit rng: Rng) -> List<(Shop, Shop)> {
  claim no_two_share_a_shop(result)

  shops = shuffled_shops(edit rng)
  List.filled_by(shop_count / 2, at => (shops[2 * at], shops[2 * at + 1]))
}

// Plays the feuds out, and stops at the shovelful that brings the official total to `limit`.
pub fn Feuds.fight(self, edit rng: Rng, falls: [Shop], limit: Int) -> List<Throw> {
  claim falls.size + result.sum(throw => throw.size) >= limit
  claim if falls.size < limit {
    falls.size + result[..result.size - 1].sum(throw => throw.size) < limit
  }

  claim every throw in result { 1 <= throw.size <= falls.size }
  claim is_orderly(result)
  claim never_overdraws(falls, result)

  var piles = List.filled_by(shop_count, shop => Int(falls.count(roof => roof == shop)))
  var throws = List<Throw>(), total: Int = falls.size, round = 0
  loop {
    invariant total == falls.size + throws.sum(throw => throw.size)
    invariant falls.size >= limit or total < limit
    invariant piles.size == shop_count
      and piles.sum() == falls.size
      and piles.all(pile => pile >= 0)
    invariant every throw in throws { 1 <= throw.size <= falls.size }
    invariant is_orderly(throws) and round >= 0 and throws.all(throw => throw.round <= round)
    invariant never_overdraws(falls, throws)
    invariant every shop: Shop { piles[shop] == held_by(shop, falls, throws) }

    round += 1
    aims = @aims(edit rng, round, piles)
    for done, (from, to) in aims {
      invariant total == falls.size + throws.sum(throw => throw.size)
      invariant falls.size >= limit or total < limit
      invariant piles.size == shop_count
        and piles.sum() == falls.size
        and piles.all(pile => pile >= 0)
      invariant every throw in throws { 1 <= throw.size <= falls.size }
      invariant never_overdraws(falls, throws)
      invariant every shop: Shop { piles[shop] == held_by(shop, falls, throws) }
      invariant is_orderly(throws)
      invariant every throw in throws {
        throw.round < round
          or (throw.round == round
            and every next in done..aims.size { share_no_shop((throw.from, throw.to), aims[next]) })
      }

      if piles[from] == 0 { continue }
      size = (piles[from] * rng.between(35, 80)).ceil_div(100)
      throws.push(Throw { round, from, to, size })
      piles[from] -= size
      piles[to] += size
      total += size
      if total >= limit { return throws }
    }
  }
}

// Each thrower in a round, with their target. No shop comes up twice, which is what lets a round's
// shovelfuls fly together.
fn Feuds.aims(self, edit rng: Rng, round: Int, piles: [Int]) -> List<(Shop, Shop)> {
  claim no_two_share_a_shop(result)

  if round >= @brawl_round {
    // A fixed rotation could fall in step with the ring, and leave all the snow on a roof whose
    // turn to throw never came.
    turn = rng.below(@brawls.size + 1)
    if @brawls.get(turn) is some(pairs) { return pairs.map(pair => deeper_first(pair, piles)) }
  }

  var aims: List<(Shop, Shop)> = [(@ring[(round - 1) % @ring.size], @ring[round % @ring.size])]
  for duel in @duels {
    if round >= duel.first_round { aims.push(deeper_first(duel.shops, piles)) }
  }

  aims
}

fn deeper_first(pair: (Shop, Shop), piles: [Int]) -> (Shop, Shop) {
  if piles[pair.0] >= piles[pair.1] { pair } else { (pair.1, pair.0) }
}
