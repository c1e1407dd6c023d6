// A generated seed once drew feuds like these, and all the snow came to rest on one roof.
test "a fight ends even if a shop of the ring is left out of every brawl" {
  pairs: List<(Shop, Shop)> = [(1, 3), (2, 5), (4, 6)]
  quarrels = Feuds(ring: [0, 1, 2], duels: [], brawl_round: each(1..=3), brawls: [pairs, pairs])
  var rng = random.new(1)
  throws = quarrels.fight(edit rng, [0, 0, 1, 1, 2, 2], 500)
  expect 6 + throws.sum(throw => throw.size) >= 500
  expect 6 + throws[..throws.size - 1].sum(throw => throw.size) < 500
}
