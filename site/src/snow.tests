import test_tabs { css, open_tab }
import ./reader { feathers_on_roofs, numbers, read_to, tally }

with test_tabs

test "the piles grow as the feathers land" {
  tab = open_tab("/")
  expect tab.count(css(".picture .pile")) == 0
  read_to(tab, "shake", 0.75)
  landed = numbers(tab, ".picture .pile").sum()
  expect 140 <= landed <= 146
  expect tally(tab) == [286, 286 - landed, landed]
  read_to(tab, "survey", 0.5)
  expect numbers(tab, ".picture .pile") == [52, 40, 36, 36, 39, 47, 36]
  bars = tab.bounding_boxes(css(".stage .pile rect"))
  expect (bars[0].height / bars[1].height - 52.0 / 40.0).abs() < 0.001
}

test "the baker's shovelful flies in his colour, and lands on the barber" {
  tab = open_tab("/")
  read_to(tab, "baker", 0.5)
  expect tab.count(css(".flying")) == 18 and tab.count(css(".flying.neon-1")) == 18
  expect tab.count(css(".stage .feathers path")) == 286
  expect numbers(tab, ".picture .pile") == [52, 22, 36, 36, 39, 47, 36]

  read_to(tab, "baker", 1.0)
  expect numbers(tab, ".picture .pile") == [52, 22, 54, 36, 39, 47, 36]
  expect feathers_on_roofs(tab, ".stage") == [52, 22, 54, 36, 39, 47, 36]
}
