// The same night over again, without some of its shovels. Nothing is drawn afresh.
import ./books { Books, feathers_match, ledgers_match, replay }
import ./findings { entered_by }
import ./record { Record, Shop, Throw, held_by, never_overdraws, shop_count }

pub data Retrial {
  throws: List<Throw>,
  morning: Books,
  confiscated: Int,  // What the confiscated shovels threw on the real night.
  shortfall: Int,    // What the other shops ran short of.
}

pub fn Retrial.saved(self) -> Int { @confiscated + @shortfall }

// `taken` has the shops whose shovels are confiscated.
pub fn retry(record: Record, taken: [Shop]) -> Retrial {
  claim result.throws == retried(record.falls, record.throws, taken)
  claim ledgers_match(result.morning, record.falls, result.throws)
  claim feathers_match(result.morning, record.falls, result.throws)

  // Nobody throws without a shovel, and no shovelful is empty or has more than its roof.
  claim every throw in result.throws { not taken.has(throw.from) and throw.size > 0 }
  claim never_overdraws(record.falls, result.throws)

  // The total is the real feathers plus the shovelfuls, and the two savings explain its fall.
  claim result.morning.real_total() == record.falls.size
  claim result.morning.official_total() == record.falls.size + volume(result.throws)
  claim result.confiscated
    == record.throws.sum(throw => if taken.has(throw.from) { throw.size } else { 0 })
  claim result.confiscated + result.shortfall == volume(record.throws) - volume(result.throws)
  claim result.shortfall >= 0

  // With no shovel taken, it's the real night. `invent` claims that no real night overdraws.
  claim if taken.is_empty() and never_overdraws(record.falls, record.throws) {
    result.throws == record.throws
  }

  var piles = List.filled_by(shop_count, shop => Int(record.falls.count(roof => roof == shop)))
  var throws = List<Throw>(), confiscated = 0, shortfall = 0
  for done, real in record.throws {
    invariant every shop: Shop { 0 <= piles[shop] == held_by(shop, record.falls, throws) }
    invariant confiscated + shortfall == volume(record.throws[..done]) - volume(throws)

    if taken.has(real.from) {
      confiscated += real.size
      continue
    }

    size = min(real.size, piles[real.from])
    shortfall += real.size - size
    if size == 0 { continue }
    throws.push(Throw { ..real, size })
    piles[real.from] -= size
    piles[real.to] += size
  }

  proof taking_none_changes_nothing(record.falls, record.throws, taken)
  Retrial { throws, morning: replay(record.falls, throws), confiscated, shortfall }
}

// A retrial's shovelfuls. Each is a real one whose shop has its shovel, cut down to what the roof
// holds by then, unless that's nothing.
pub spec fn retried(falls: [Shop], throws: [Throw], taken: [Shop]) -> [Throw] {
  last = throws.last() else return []
  earlier = retried(falls, throws[..throws.size - 1], taken)
  size = min(last.size, held_by(last.from, falls, earlier))
  if taken.has(last.from) or size <= 0 { earlier } else { earlier + [Throw { ..last, size }] }
}

pub spec fn volume(throws: [Throw]) -> Int { throws.sum(throw => throw.size) }

proof fn taking_none_changes_nothing(falls: [Shop], throws: [Throw], taken: [Shop]) {
  claim if taken.is_empty() and never_overdraws(falls, throws) {
    retried(falls, throws, taken) == throws
  }

  if throws.size > 0 {
    taking_none_changes_nothing(falls, throws[..throws.size - 1], taken)
  }
}

// Taking more shovels never raises the official total, at any time of the night.
pub proof fn taking_more_never_adds(
  falls: [Shop],
  throws: [Throw],
  fewer: [Shop],
  more: [Shop],
  round: Int,
) {
  require every shop in fewer { more.has(shop) }

  spec lenient = retried(falls, throws, fewer)
  spec strict = retried(falls, throws, more)
  claim entered_by(round, falls, strict) <= entered_by(round, falls, lenient)

  // That's because no shop that can still throw ever has more on its roof.
  claim every shop: Shop {
    more.has(shop) or 0 <= held_by(shop, falls, strict) <= held_by(shop, falls, lenient)
  }

  if throws.size > 0 {
    taking_more_never_adds(falls, throws[..throws.size - 1], fewer, more, round)
  }
}
