const row: List<Trade> = [:optician, :baker, :barber, :bookseller, :pawnshop, :fishmonger, :florist]

expect "{address("/", 1810, row, [])}" == "/?case=1810"
expect "{address("/", 1810, row, [5, 1])}" == "/?case=1810&without=baker,fishmonger"
expect "{address("/", -3, row, [1, 0])}" == "/?case=-3&without=optician,baker"
expect "{address("/index.html", 42, row, [1])}" == "/index.html?case=42&without=baker"

expect named_in("fishmonger,tailor,baker,baker", row) == [1, 5]
expect named_in(each("", ",,", "bake", "bakers", "tailor"), row).is_empty()

test "an address gives back the choice that it was written for" (seed: Int, picks: List<Shop>) {
  var taken = List<Shop>()
  for shop in picks {
    if not taken.has(shop) { taken.push(shop) }
  }

  written = "{address("/", seed, row, taken)}"
  expect named_in(written.cut_text("&without=").1 else "", row) == taken.sorted()
}
