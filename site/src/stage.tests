// Reads the stage in the middle of each round, and compares it with a plain count of the record.
import test_tabs { BrowserTab, css, open_tab }
import ./night { invent }
import ./reader { feathers_on_roofs, numbers, read_to, tally }
import ./script { Chapter, closing_round }

with test_tabs

fn read_to_middle_of(tab: BrowserTab, case: Night, round: Int) {
  at = Chapter.all.find_where(chapter => closing_round(case, chapter) >= round)
    else panic("the night is over by then")
  (start, end) = (closing_round(case, Chapter.all[at - 1]), closing_round(case, Chapter.all[at]))
  read_to(tab, Chapter.all[at].name, (F64(round - start) - 0.5) / F64(end - start))
}

test "in every round, each feather is in a pile or in the air, and each ledger is right" {
  set_time_limit(300s)
  case = invent(1810)
  tab = open_tab("/?case={case.seed}")
  real = case.record.falls.size
  var piles = List.filled_by(7, shop => Int(case.record.falls.count(roof => roof == shop)))
  var ledgers = copy piles
  for round in 1..=case.last_round() {
    read_to_middle_of(tab, case, round)
    loads = case.record.throws.filter(throw => throw.round == round)
    for load in loads {
      piles[load.from] -= load.size
      expect tab.count(css(".flying.neon-{load.from}")) == load.size
    }

    shown = numbers(tab, ".picture .pile")
    expect shown.sum() + tab.count(css(".flying")) == real
    expect shown == piles.filter(pile => pile != 0)
    expect tab.count(css(".streak")) == loads.size
    expect numbers(tab, ".picture .figure") == ledgers + [ledgers.sum()]
    expect tally(tab) == [real, ledgers.sum() - real, ledgers.sum()]
    for load in loads {
      piles[load.to] += load.size
      ledgers[load.to] += load.size
    }
  }
}

// In round 40, shop 1 throws 12 feathers at shop 2, 3 throws 6 at 0, and 6 throws 66 at 5.
test "each of three shovelfuls flies between its own two roofs" {
  tab = open_tab("/")
  read_to_middle_of(tab, invent(1810), 40)
  walls = tab.bounding_boxes(css(".picture .shop .wall"))
  for (from, to, size) in [(1, 2, 12), (3, 0, 6), (6, 5, 66)] {
    (left, right) = (walls[min(from, to)], walls[max(from, to)])
    load = tab.bounding_boxes(css(".flying.neon-{from}"))
    expect load.count(box => left.x < box.x < right.x + right.width and box.y < left.y) == size
  }

  over_each_shop = feathers_on_roofs(tab, ".stage")
  expect over_each_shop == numbers(tab, ".picture .pile")
  expect over_each_shop.sum() == 286 - 12 - 6 - 66
}

test "dawn comes with the next morning, stays for the inquiry, and goes on the way back" {
  set_time_limit(120s)
  tab = open_tab("/")
  expect tab.attribute(css(".dawn"), "style") == "opacity: 0;"
  stops = [("brawl", 0), ("morning", 1), ("sentence", 1), ("morning", 1), ("brawl", 0)]
  for (chapter, daylight) in stops {
    read_to(tab, chapter, 0.5)
    expect tab.attribute(css(".dawn"), "style") == "opacity: {daylight};"
  }
}
