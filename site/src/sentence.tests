import test_tabs { css, open_tab }
import ./reader { read_to, tally }

with test_tabs

test "the verdict leaves only the culprit's sign lit" {
  tab = open_tab("/")
  read_to(tab, "verdict", 0.5)
  expect tab.is_visible("It was the fishmonger")
  expect tab.texts(css(".picture .shop:not(.unlit) .sign")) == ["FISH"]
}

test "every feather sticks to the culprit, and nobody writes them down" {
  tab = open_tab("/")
  read_to(tab, "sentence", 1.0)
  convict = tab.bounding_box(css(".convict.neon-5"))
  hen = tab.bounding_boxes(css(".pitch ellipse"))
  feathers = tab.bounding_boxes(css(".stage .feathers path"))
  expect hen.any(part => part.overlaps(convict))
  expect feathers.count(feather => hen.any(part => part.overlaps(feather))) == 286
  expect tally(tab) == [286, 4047, 4333]
}
