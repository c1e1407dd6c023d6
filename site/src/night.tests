test "every seed tells the story that the town reported" (seed: Int) {
  set_time_limit(120s)
  night = invent(seed)
  expect 260 <= night.morning.real_total() <= 350
  expect night.morning.official_total() / 480 == 9
  expect night.morning.trails[night.star].size == 40
  expect night.morning.trails.count(trail => trail.size >= 40) == 1
  expect Set.of(night.street).size == 7

  throws = night.record.throws
  opening =
    throws[..3].map(throw => "{throw.round}: {night.name(throw.from)}, {night.name(throw.to)}")
  expect opening
    == ["1: the baker, the barber", "2: the barber, the pawnshop", "3: the pawnshop, the baker"]
  expect throws[2].size >= throws[1].size
  expect throws.all(throw => throw.size >= 1)
  expect night.last_round() > night.feuds.brawl_round

  // No round is idle, and no shop is in two of a round's shovelfuls.
  for round in 1..=night.last_round() {
    busy = throws.filter(throw => throw.round == round).flat_map(throw => [throw.from, throw.to])
    expect busy.size > 0 and Set.of(busy).size == busy.size
  }
}

test "each feather of the baker's first shovelful goes round and comes straight back" (seed: Int) {
  set_time_limit(120s)
  night = invent(seed)
  sent = night.morning.trails.filter(trail => trail.any(stop => stop.round == 1))
  expect not sent.is_empty()
  for trail in sent {
    expect trail.filter(stop => stop.round <= 3).map(stop => night.street[stop.shop])
      == [:baker, :barber, :pawnshop, :baker]
  }
}

test "in case 192, the barber flings on all that the baker sent him" {
  throws = invent(192).record.throws
  expect throws[1].size >= throws[0].size
}

test "until the brawl, each shop throws only as its own feud says" (seed: Int) {
  set_time_limit(120s)
  night = invent(seed)
  for throw in night.record.throws.filter(early => early.round < night.feuds.brawl_round) {
    target = night.street[throw.to]
    expect match night.street[throw.from] {
      :baker => target == :barber
      :barber => target == :pawnshop
      :pawnshop => target == :baker
      else => night.feuds.duels.any(
        duel => duel.first_round <= throw.round
          and [(throw.from, throw.to), (throw.to, throw.from)].has(duel.shops)
      )
    }
  }
}

test "a seed always invents the same night" { expect invent(7) == invent(7) }

// The footer promises this. If these sums change, then shared addresses tell different nights.
test "a case number goes on telling the night that it tells today" {
  set_time_limit(120s)
  nights = List.filled_by(200, at => invent(at + 1))
  expect nights.sum(night => night.morning.official_total()) == 868_439
  expect nights.sum(night => night.last_round()) == 9951
}

test "seeds differ in their streets and their culprits" {
  nights = List.filled_by(12, seed => invent(seed))
  expect Set.of(nights.map(night => night.street)).size == 12
  expect Set.of(nights.map(night => night.street[night.culprit])).size >= 4
}

test "each feather's trail follows the record, from its fall to the roof it lies on" (seed: Int) {
  set_time_limit(120s)
  night = invent(seed)
  var carried = Map<(Int, Shop, Shop), Int>()
  for feather, trail in night.morning.trails {
    expect trail[0].shop == night.record.falls[feather]
    expect night.morning.accounts[trail[trail.size - 1].shop].pile.has(feather)
    for at in 1..trail.size {
      carried.get_or_insert((trail[at].round, trail[at - 1].shop, trail[at].shop), 0) += 1
    }
  }

  expect carried.size == night.record.throws.size
  for throw in night.record.throws {
    expect carried.get((throw.round, throw.from, throw.to)) == throw.size
  }
}
