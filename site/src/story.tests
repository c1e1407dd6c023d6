// The figures here were worked out from case 1810's record by a separate program.
import test_tabs { BoundingBox, BrowserTab, css, open_tab }
import ./reader { numbers, read_to, tally }

with test_tabs

test "the story opens with the town's report, before anything has landed" {
  tab = open_tab("/")
  expect tab.texts(css(".lede strong")) == ["nine feet of snow", "only once"]
  expect tally(tab) == [286, 286, 0] and tab.is_visible("Yet to land")
}

test "the ledgers gain each shovelful, and the real number never moves" {
  tab = open_tab("/")
  read_to(tab, "survey", 0.5)
  expect tally(tab) == [286, 0, 286]
  expect numbers(tab, ".picture .figure") == [52, 40, 36, 36, 39, 47, 36, 286]

  read_to(tab, "baker", 0.5)
  expect tally(tab) == [286, 0, 286]
  read_to(tab, "baker", 1.0)
  expect tally(tab) == [286, 18, 304]
  expect numbers(tab, "#chapter-baker strong") == [18, 304]
  expect tab.texts(css("#chapter-baker b.neon-2")) == ["barber"]

  read_to(tab, "morning", 0.5)
  expect tally(tab) == [286, 4047, 4333]
  expect numbers(tab, ".picture .figure") == [664, 631, 486, 631, 599, 688, 634, 4333]
  expect tab.is_visible("in 123 shovelfuls") and tab.is_visible("or 9 ft")
}

test "the captions and the town hall's clock keep the record's time" {
  tab = open_tab("/")
  expect tab.texts(css(".caption .kicker"))[1..9] == [
    "9:00 pm", "9:09 pm", "9:18 pm", "9:27 pm", "Until 10:48 pm", "Until 12:09 am", "Until 1:12 am",
    "Until 4:48 am",
  ]
  read_to(tab, "morning", 0.5)
  expect tab.attribute(css(".picture .clock path:first-of-type"), "transform") == "rotate(504.0)"
}

// The figures, and where each feather, arc and slice is drawn.
fn snapshot(tab: BrowserTab) -> (List<Text>, List<BoundingBox>) {
  figures = tab.texts(css(".tally dd, .picture text"))
  (figures, tab.bounding_boxes(css(".feathers path, .arc, .slice, .gauge .real")))
}

test "scrolling backward unthrows every shovelful" {
  set_time_limit(120s)
  tab = open_tab("/")
  stops = ["shake", "survey", "pawnshop", "ring", "second_duel", "brawl", "audit", "sentence"]
  var forward = List<(List<Text>, List<BoundingBox>)>()
  for chapter in stops {
    read_to(tab, chapter, 0.6)
    forward.push(snapshot(tab))
  }

  read_to(tab, "sentence", 1.0)
  for at, chapter in reverse stops {
    expect snapshot(tab) != forward[at]
    read_to(tab, chapter, 0.6)
    expect snapshot(tab) == forward[at]
  }
}
