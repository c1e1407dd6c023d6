import ./night { invent }

// Case 1810's street is optician, baker, barber, bookseller, pawnshop, fishmonger and florist.
const optician: Shop = 0
const baker: Shop = 1
const fishmonger: Shop = 5

fn first_case_without(taken: [Shop]) -> Retrial { retry(invent(1810).record, taken) }

fn piles_in(retrial: Retrial) -> List<Int> {
  retrial.morning.accounts.map(account => Int(account.pile.size))
}

fn ledgers_in(retrial: Retrial) -> List<Int> {
  retrial.morning.accounts.map(account => account.entered)
}

test "a roof with too few throws all it has, and a bare one throws nothing" {
  throws: List<Throw> = [
    Throw { round: 1, from: 0, to: 1, size: 2 },
    Throw { round: 2, from: 1, to: 2, size: 2 },
    Throw { round: 3, from: 1, to: 0, size: 1 },
    Throw { round: 4, from: 2, to: 0, size: 1 },
  ]
  retrial = retry(Record([0, 0, 0, 1], throws), [0])
  expect retrial.throws == [Throw { ..throws[1], size: 1 }, throws[3]]
  expect (retrial.confiscated, retrial.shortfall) == (2, 2)
  expect retrial.morning.accounts[0].pile == [0, 1, 2, 3]
}

test "case 1810 without the fishmonger" {
  retrial = first_case_without([fishmonger])
  expect (retrial.morning.official_total(), retrial.throws.size) == (2974, 92)
  expect (retrial.confiscated, retrial.shortfall, retrial.saved()) == (673, 686, 1359)
  expect piles_in(retrial) == [0, 0, 95, 0, 0, 191, 0]
  expect ledgers_in(retrial) == [552, 606, 477, 513, 569, 191, 66]
  expect retrial.morning.trails[162].size == 40
}

test "case 1810 without the fishmonger and the baker" {
  retrial = first_case_without([baker, fishmonger])
  expect (retrial.morning.official_total(), retrial.throws.size) == (1051, 27)
  expect (retrial.confiscated, retrial.shortfall) == (1288, 1994)
  expect retrial.morning.trails[162].size == 1
}

test "case 1810 without the optician, who ends up with every feather" {
  retrial = first_case_without([optician])
  expect (retrial.morning.official_total(), retrial.throws.size) == (2828, 81)
  expect piles_in(retrial) == [286, 0, 0, 0, 0, 0, 0]
}

test "with every shovel taken, the snow lies where it fell" {
  retrial = first_case_without(record.all_shops)
  expect retrial.throws.is_empty() and (retrial.confiscated, retrial.shortfall) == (4047, 0)
  expect piles_in(retrial) == [52, 40, 36, 36, 39, 47, 36]
  expect ledgers_in(retrial) == piles_in(retrial)
}

test "with no shovel taken, the retrial is the real night" (seed: Int) {
  set_time_limit(120s)
  case = invent(seed)
  expect retry(case.record, [])
    == Retrial { throws: case.record.throws, morning: case.morning, confiscated: 0, shortfall: 0 }
}

test "a retrial matches a night that's played one feather at a time" (
  seed: Int,
  taken: List<Shop>,
) {
  set_time_limit(120s)
  case = invent(seed)
  var roofs = List.filled(7, List<Int>()), counts = List.filled(case.record.falls.size, 1)
  var stopped = 0, missing = 0
  for feather, roof in case.record.falls { roofs[roof].push(feather) }
  for throw in case.record.throws {
    for _ in 0..throw.size {
      if taken.has(throw.from) {
        stopped += 1
      } else if roofs[throw.from].pop() is some(feather) {
        roofs[throw.to].push(feather)
        counts[feather] += 1
      } else {
        missing += 1
      }
    }
  }

  retrial = retry(case.record, taken)
  expect retrial.morning.accounts.map(account => account.pile) == roofs
  expect retrial.morning.trails.map(trail => Int(trail.size)) == counts
  expect (retrial.confiscated, retrial.shortfall) == (stopped, missing)
}

test "at midnight, which is round 20, the fishmonger isn't missed yet but the baker is" {
  real = invent(1810).record
  choices: List<List<Shop>> = [[], [fishmonger], [baker, fishmonger], record.all_shops]
  totals = choices.map(taken => findings.running_totals(real.falls, retry(real, taken).throws, 52))
  expect totals.map(line => (line[0], line[20], line[52]))
    == [(286, 1146, 4333), (286, 1146, 2974), (286, 600, 1051), (286, 286, 286)]
}

test "taking one more shovel never raises the total" (seed: Int, taken: List<Shop>, next: Shop) {
  set_time_limit(120s)
  case = invent(seed)
  (falls, end) = (case.record.falls, case.last_round())
  before = findings.running_totals(falls, retry(case.record, taken).throws, end)
  after = findings.running_totals(falls, retry(case.record, taken + [next]).throws, end)
  for round in 0..=end { expect after[round] <= before[round] }
}
