import test_tabs { css, open_tab }

with test_tabs

test "the first case's street is drawn in order" {
  expect open_tab("/").texts(css(".picture .sign"))
    == ["SPECS", "BAKER", "BARBER", "BOOKS", "PAWN", "FISH", "FLORIST"]
}
