import test_tabs { css, open_tab }
import ./night { invent }
import ./reader { read_to }

with test_tabs

test "an arc appears when its first shovelful has landed" {
  tab = open_tab("/")
  read_to(tab, "barber", 0.5)
  expect tab.count(css(".stage .arc")) == 1 and tab.count(css(".streak.neon-2")) == 1
  expect tab.attribute(css(".stage .arc.neon-1.to-2 .band"), "stroke-width") == "0.75"
  read_to(tab, "barber", 1.0)
  expect tab.count(css(".stage .arc")) == 2 and tab.count(css(".streak")) == 0

  // It runs from the barber's roof, which is 257 to 371, to the pawnshop's, which is 497 to 611.
  path = tab.attribute(css(".stage .arc.neon-2.to-4 .band"), "d") else ""
  expect path.starts_with("M344.0 590.0") and path.ends_with("552.0 590.0")
}

test "the pawnshop's sign tips toward the baker, and its arc points that way" {
  tab = open_tab("/")
  read_to(tab, "pawnshop", 0.35)
  expect tab.attribute(css(".picture .neon-4 .sign"), "transform") == "rotate(-35.0 0 28)"
  read_to(tab, "pawnshop", 1.0)
  expect tab.attribute(css(".stage .arc.neon-4.to-1 .arrow"), "d") == "M4 -6 L-4 0 L4 6"
}

test "each arc is as thick as all that the record throws along it" {
  tab = open_tab("/")
  read_to(tab, "morning", 0.5)
  var loads = Map<(Int, Int), Int>()
  for throw in invent(1810).record.throws {
    loads.get_or_insert((throw.from, throw.to), 0) += throw.size
  }

  for (from, to), feathers in loads {
    width = tab.attribute(css(".stage .arc.neon-{from}.to-{to} .band"), "stroke-width")
    expect width == (F64(feathers) / 24.0).to_fixed(2)
  }
}
