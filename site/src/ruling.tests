import ./night { invent }

// The culprit, each shop that saves `saving`, and the shops that the ruling names.
fn hearing(seed: Int, saving: Int) -> (Text, Set<Text>, Set<Text>) {
  case = invent(seed)
  ruling = rule_on(case.record, case.culprit)
  expect ruling.savings.max() == saving
  savers = all_shops.filter(shop => ruling.savings[shop] == saving)
  (
    case.name(case.culprit),
    Set.of(savers.map(shop => case.name(shop))),
    Set.of(ruling.suspects.map(shop => case.name(shop))),
  )
}

test "in case 1810 the baker's shovel saves more than the fishmonger's" {
  case = invent(1810)
  ruling = rule_on(case.record, case.culprit)
  expect ruling == Ruling { savings: [1505, 1766, 1422, 1450, 1619, 1359, 1384], suspects: [1] }
  expect not ruling.is_upheld()
}

test "a shop that only ties with the culprit isn't named" {
  (culprit, savers, named) = hearing(292, 1830)
  expect culprit == "the fishmonger" and named.is_empty()
  expect savers.size == 2 and savers.has("the barber") and savers.has("the fishmonger")
}

test "two shops that tie above the culprit are both named" {
  (culprit, savers, named) = hearing(591, 1945)
  expect culprit == "the locksmith" and named == savers
  expect savers.size == 2 and savers.has("the barber") and savers.has("the pawnshop")
}
