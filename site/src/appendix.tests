import test_tabs { BrowserTab, css, open_tab }

with test_tabs

test "the appendix has each shop's books, starting with the culprit's" {
  tab = open_tab("/")
  expect tab.texts(css(".balance strong")) == ["4,333", "4,047", "286"]
  expect tab.texts(css(".appendix tbody tr")) == [
    "Fishmonger 47 641 688 673 15",
    "Optician 52 612 664 649 15",
    "Baker 40 591 631 615 16",
    "Florist 36 598 634 607 27",
    "Pawnshop 39 560 599 571 28",
    "Bookseller 36 595 631 550 81",
    "Barber 36 450 486 382 104",
  ]
}

// Each row's first and last cells, which are the shop and what's left on its roof.
fn left_on_roofs(tab: BrowserTab) -> List<Text> {
  tab.texts(css(".appendix tbody tr")).map(row => "{row.cut(' ').0} {row.cut_last(' ').1 else ""}")
}

test "a click on a heading sorts by that column, and a second click reverses it" {
  tab = open_tab("/?case=42")
  rising: List<Text> = [
    "Tailor 18", "Optician 23", "Bookseller 26", "Baker 30", "Psychic 44", "Pawnshop 70",
    "Barber 92",
  ]
  tab.click("Left on the roof")
  expect left_on_roofs(tab) == rising
  tab.click("Left on the roof")
  expect left_on_roofs(tab) == rising.reversed()
}
