import test_tabs { BrowserTab, css, open_tab }
import ./reader { read_to, resize_to }

with test_tabs

test "the weather map has every route, and labels the busiest" {
  tab = open_tab("/")
  read_to(tab, "morning", 0.5)
  expect tab.count(css(".stage .arc")) == 16 and tab.count(css(".stage .arc.faded")) == 15
  expect tab.attribute(css(".stage .arc.neon-5.to-6:not(.faded) .band"), "stroke-width") == "23.67"
  expect tab.texts(css(".load")) == ["568 feathers"]
  expect tab.has_text(
    css("#chapter-morning .body"),
    "The prevailing wind blew from the fishmonger to the florist, and carried 568 feathers. ",
  )
}

test "routes that tie for the busiest are all lit, labelled and named" {
  tab = open_tab("/?case=27")
  read_to(tab, "morning", 0.5)
  expect tab.count(css(".stage .arc")) == 19 and tab.count(css(".stage .arc.faded")) == 17
  expect tab.count(css(".stage .arc.neon-4.to-2:not(.faded), .stage .arc.neon-0.to-1:not(.faded)"))
    == 2
  expect tab.texts(css(".load.neon-4, .load.neon-0")) == ["423", "423"]
  expect tab.has_text(
    css("#chapter-morning .body"),
    "The prevailing winds blew from the pawnshop to the baker and from the fishmonger to the "
      + "undertaker, and carried 423 feathers each. ",
  )
}

// The two routes are side by side in case 1227, and one is above the other in case 224.
test "the labels of tied routes stay apart on a phone" {
  tab = open_tab("/?case={each(1227, 224)}")
  tab.resize(360, 800)
  read_to(tab, "morning", 0.5)
  labels = tab.bounding_boxes(css(".load"))
  expect labels.size == 2 and not labels[0].overlaps(labels[1])
}

// Each label is inside the picture, just above a lit route, and touches no pile or other words.
fn expect_labels_clear(tab: BrowserTab) {
  read_to(tab, "morning", 0.5)
  for (width, height) in [(1280, 800), (390, 664)] {
    resize_to(tab, width, height)
    picture = tab.bounding_box(css(".picture"))
    shop = tab.bounding_box(css(".picture .neon-0 .wall"))
    others = tab.bounding_boxes(css(".picture :is(text:not(.load), .pile rect, .holle)"))
    labels = tab.bounding_boxes(css(".load"))
    lit = tab.bounding_boxes(css(".stage .arc:not(.faded) .core"))
    for label in labels {
      expect picture.x <= label.x and label.x + label.width <= picture.x + picture.width
      expect picture.y <= label.y and not others.any(other => other.overlaps(label))
      expect labels.count(other => other.overlaps(label)) == 1
      expect lit.any(arc => {
        label.x < arc.x + arc.width
          and arc.x < label.x + label.width
          and 0.0 <= arc.y - (label.y + label.height) < shop.width / 2.0
      })
    }
  }
}

test "a tall pile doesn't hide the busiest route's label" {
  set_time_limit(120s)
  (seed, label, pile) = each(
    (59638, "623 feathers", "196"),
    (1125, "720 feathers", "175"),
    (20466, "607 feathers", "200"),
  )
  tab = open_tab("/?case={seed}")
  expect_labels_clear(tab)
  expect tab.texts(css(".load")) == [label] and tab.count(css(".stage .pile", text: pile)) == 1
}

// Of cases 0 to 99,999, these have the tallest pile, the highest lift of a label at each end of the
// street, a long label beside the gauge, two tied routes of nearly one height, and three tied
// routes.
test "the labels of the most crowded weather maps are clear" {
  set_time_limit(120s)
  expect_labels_clear(open_tab("/?case={each(26277, 26871, 45440, 6518, 87290, 66226)}"))
}
