// Whether stopping the culprit would have done as much good as stopping anyone else.
import ./record { Record, Shop, all_shops, shop_count }
import ./retrial { retried, retry, volume }

pub data Ruling {
  savings: List<Int>,    // What taking each shovel alone would save.
  suspects: List<Shop>,  // The shops that save the most, unless the culprit is one of them.
}

pub fn Ruling.is_upheld(self) -> Bool { @suspects.is_empty() }

pub fn rule_on(record: Record, culprit: Shop) -> Ruling {
  claim result.savings.size == shop_count
  claim every shop: Shop { result.savings[shop] == saved_alone(record, shop) }

  // A tie with the culprit upholds the verdict.
  claim result.is_upheld() == every shop: Shop { result.savings[shop] <= result.savings[culprit] }

  // An unsafe verdict names every shop that saves the most, once each, and no other.
  claim every shop: Shop {
    saves_most = every other: Shop { result.savings[other] <= result.savings[shop] }
    result.suspects.count(named => named == shop)
      == if saves_most and not result.is_upheld() { 1 } else { 0 }
  }

  // A ruling never calls the verdict unsafe and then names the culprit.
  claim not result.suspects.has(culprit)

  savings = all_shops.map(shop => retry(record, [shop]).saved())
  most = savings.max() else panic("a street has shops")
  Ruling { savings, suspects: all_shops.filter(shop => savings[culprit] < savings[shop] == most) }
}

spec fn saved_alone(record: Record, shop: Shop) -> Int {
  volume(record.throws) - volume(retried(record.falls, record.throws, [shop]))
}
