// A seed invents a street, its feuds, and the record of what they did to the snow.
import random { Rng }
import ./books { Books, replay }
import ./cast { Trade, ring_trades }
import ./depth { feathers_per_foot }
import ./feuds { Feuds }
import ./findings
import ./record { Record, Shop, Throw, never_overdraws, shop_count }

// The mayor declares an emergency once the official total reaches this, which ends the night.
pub const emergency_total = 9 * feathers_per_foot

const star_count = 40

pub data Night {
  seed: Int,
  street_name: Text,
  street: List<Trade>,
  feuds: Feuds,
  record: Record,
  // The rest is worked out from the record.
  morning: Books,
  culprit: Shop,
  star: Int,  // The feather that was counted most.
}

// Nothing in a record is doctored to fit the story. The seed's street lives the night over and
// over, until it has one where the baker's first load comes back to him, with a clear culprit and a
// lone feather that was counted forty times.
pub fn invent(seed: Int) -> Night {
  claim identical(result.morning, replay(result.record.falls, result.record.throws))
  claim findings.culprit(result.morning) == result.culprit
  claim never_overdraws(result.record.falls, result.record.throws)

  // The baker throws at the barber, the barber at the pawnshop, and the pawnshop at the baker. A
  // shovelful comes off the top, so one that's no smaller than the last passes all of it on.
  spec first = result.record.throws
  claim first.size >= 3 and 0 < first[0].size <= first[1].size <= first[2].size
  claim result.trades_in(first[0]) == (:baker, :barber)
    and result.trades_in(first[1]) == (:barber, :pawnshop)
    and result.trades_in(first[2]) == (:pawnshop, :baker)

  // The star was counted forty times, and every other feather fewer.
  claim 0 <= result.star < result.morning.trails.size
  claim every feather, trail in result.morning.trails {
    if feather == result.star { trail.size == 40 } else { trail.size < 40 }
  }

  // A few hundred feathers are reported as nine feet and some inches, at 40 to the inch.
  claim 260 <= result.morning.real_total() <= 350
  claim 9 * 12 * 40 <= result.morning.official_total() < 10 * 12 * 40

  var rng = random.new(seed)
  street_name = cast.street_names[rng.below(cast.street_names.size)]
  street = invent_street(edit rng)
  loop {
    quarrels = feuds.invent(edit rng, street)
    falls = shake_quilt(edit rng)
    throws = quarrels.fight(edit rng, falls, emergency_total)
    if not first_load_comes_back(street, throws) { continue }
    morning = replay(falls, throws)
    culprit = findings.culprit(morning) else continue
    star = findings.most_counted(morning) else continue
    if morning.trails[star].size != star_count { continue }
    return Night {
      seed,
      street_name,
      street,
      feuds: quarrels,
      record: Record(falls, throws),
      morning,
      culprit,
      star,
    }
  }
}

spec fn Night.trades_in(self, throw: Throw) -> (Trade, Trade) {
  (@street[throw.from], @street[throw.to])
}

// Each shop of the ring has to take its turn, and pass on at least what it was just sent.
fn first_load_comes_back(street: [Trade], throws: [Throw]) -> Bool {
  (first, second, third) = (throws[0], throws[1], throws[2])
  [street[first.from], street[second.from], street[third.from]] == ring_trades
    and (first.to, second.to, third.to) == (second.from, third.from, first.from)
    and first.size <= second.size <= third.size
}

fn invent_street(edit rng: Rng) -> List<Trade> {
  others = Trade.all.filter(trade => not ring_trades.has(trade))
  var street = ring_trades + rng.sample(others, shop_count - ring_trades.size)
  rng.shuffle(edit street)
  street
}

// Some roofs catch more than others, so that the first bars have something to show.
fn shake_quilt(edit rng: Rng) -> List<Shop> {
  exposure = List.filled_by(shop_count, _ => 1.0 + rng.float())
  feathers = rng.between(260, 350)
  List.filled_by(feathers, _ => Shop(rng.weighted(exposure) else panic("every roof is exposed")))
}

pub fn Night.last_round(self) -> Int { @record.throws.last()?.round else 0 }

// What a sentence calls the shop, as in "the baker".
pub fn Night.name(self, shop: Shop) -> Text { "the {@street[shop].name}" }
