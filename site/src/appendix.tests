import test_tabs { css, open_tab }

test "the appendix has each shop's books, starting with the culprit's" with test_tabs {
  tab = open_tab("/")
  expect tab.texts(css(".balance strong")) == ["4,333", "4,047", "286"]
  expect tab.texts(css(".appendix tbody tr")) == [
    "Fishmonger 47 641 688 673 15",
    "Optician 52 612 664 649 15",
    "Baker 40 591 631 615 16",
    "Florist 36 598 634 607 27",
    "Pawnshop 39 560 599 571 28",
    "Bookseller 36 595 631 550 81",
    "Barber 36 450 486 382 104",
  ]
}
