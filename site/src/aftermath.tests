import test_tabs { css, open_tab }
import ./reader { all_seven_taken, clock_in, feathers_on_roofs, numbers, resize_to }

with test_tabs

test "the street follows the choice, with its piles, ledgers and arcs" {
  tab = open_tab("/")
  expect tab.count(css(".aftermath .arc")) == 16 and tab.count(css(".seal")) == 0
  tab.click("Confiscate the fishmonger’s shovel")
  expect feathers_on_roofs(tab, ".aftermath") == [0, 0, 95, 0, 0, 191, 0]
    and numbers(tab, ".aftermath .pile") == [95, 191]
  expect numbers(tab, ".aftermath .figure") == [552, 606, 477, 513, 569, 191, 66, 2974]
  expect tab.count(css(".aftermath .arc")) == 14 and tab.count(css(".aftermath .arc.neon-5")) == 0
  expect tab.name_of(css(".aftermath > svg"))
    .contains("The fishmonger has no shovel, 191 on the roof and 191 in the ledger.")
}

test "the street shows who has no shovel, and the pawnshop loses its sign" {
  tab = open_tab("/?case=1810&without=baker,pawnshop")
  expect tab.texts(css(".neon-1 .seal text, .neon-4 .seal text")) == ["NO", "SHOVEL", "NO", "SIGN"]
  expect tab.count(css(".seal")) == 2 and tab.texts(css(".gone")) == ["PAWN"]
  expect tab.count(css(".aftermath .shovel")) == 5 and tab.count(css(".stage .shovel")) == 6
  expect tab.count(css(".aftermath .neon-1 .shovel")) == 0
}

test "with all seven taken there are no arcs, and each ledger is its pile" {
  tab = open_tab(all_seven_taken)
  fell: List<Int> = [52, 40, 36, 36, 39, 47, 36]
  expect feathers_on_roofs(tab, ".aftermath") == fell and numbers(tab, ".aftermath .pile") == fell
  expect numbers(tab, ".aftermath .figure") == fell + [286]
  expect tab.count(css(".aftermath .arc")) == 0 and tab.count(css(".seal")) == 7
  expect tab.texts(css(".appeal .tally dd"))
    == ["286", "7 in", "from one shake", "0", "0 in", "in 0 shovelfuls", "286", "7 in"]
}

test "a pile of every feather fits in the picture, with its figure" {
  set_time_limit(120s)

  // Case 6559 has as many feathers as a night can.
  (seed, trade, feathers) = each((1810, "optician", 286), (6559, "psychic", 350))
  tab = open_tab("/?case={seed}&without={trade}")
  roof = night.invent(seed).street.find_where(other => other.name == trade) else panic("not there")
  expect feathers_on_roofs(tab, ".aftermath")
    == List.filled_by(7, shop => if shop == roof { feathers } else { 0 })
  expect numbers(tab, ".aftermath .pile") == [feathers]
  for (width, height) in [(1280, 800), (320, 568), (375, 667), (844, 390)] {
    resize_to(tab, width, height)
    frame = tab.bounding_box(css(".aftermath"))
    for box in tab.bounding_boxes(css(".aftermath :is(.pile, .arc)")) {
      expect frame.x < box.x and box.x + box.width < frame.x + frame.width and frame.y < box.y
    }
  }
}

test "case 42 without the baker and the pawnshop has its ledgers, piles, time and savings" {
  tab = open_tab("/?case=42&without=baker,pawnshop")
  expect numbers(tab, ".aftermath .figure") == [34, 174, 270, 543, 331, 641, 308, 2301]
  expect numbers(tab, ".aftermath .pile") == [34, 174, 73, 22]
  expect clock_in(tab, ".aftermath") == "3:54"
  expect numbers(tab, ".savings .amount") == [1408, 633, 2041]
  expect tab.texts(css(".savings .depth")) == ["2 ft 11 in", "1 ft 4 in", "4 ft 3 in"]
}
