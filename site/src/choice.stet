// The confiscated shovels, as the address holds them.
import ./cast { Trade }
import ./record { Shop, all_shops }

// The shops that a list such as "baker,fishmonger" names, in street order.
pub fn named_in(without: Str, street: [Trade]) -> List<Shop> {
  names = without.split(',').list()
  all_shops.filter(shop => names.has(street[shop].name))
}

pub fn address(path: Str, seed: Int, street: [Trade], taken: [Shop]) -> Href {
  names = taken.sorted().map(shop => street[shop].name).join(",")
  query = if taken.is_empty() { "case={seed}" } else { "case={seed}&without={names}" }

  // A literal Href would write each comma as %2C.
  Href.on_this_site("{path}?{query}") else panic("a number and some trades make a plain address")
}
