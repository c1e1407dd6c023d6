// The figures here were worked out from case 1810's record by a separate program.
import test_tabs { BoundingBox, BrowserTab, css, open_tab, wait }
import ./reader { numbers, open_phone, read_to, resize_to, tally }

with test_tabs

test "the story opens with the town's report, before anything has landed" {
  tab = open_tab("/")
  expect tab.texts(css(".lede strong")) == ["nine feet of snow", "only once"]
  expect tally(tab) == [286, 286, 0] and tab.is_visible("Yet to land")
}

test "the ledgers gain each shovelful, and the real number never moves" {
  tab = open_tab("/")
  read_to(tab, "survey", 0.5)
  expect tally(tab) == [286, 0, 286]
  expect numbers(tab, ".picture .figure") == [52, 40, 36, 36, 39, 47, 36, 286]

  read_to(tab, "baker", 0.5)
  expect tally(tab) == [286, 0, 286]
  read_to(tab, "baker", 1.0)
  expect tally(tab) == [286, 18, 304]
  expect numbers(tab, "#chapter-baker strong") == [18, 304]
  expect tab.texts(css("#chapter-baker b.neon-2")) == ["barber"]

  read_to(tab, "morning", 0.5)
  expect tally(tab) == [286, 4047, 4333]
  expect numbers(tab, ".picture .figure") == [664, 631, 486, 631, 599, 688, 634, 4333]
  expect tab.texts(css(".stage .tally dd:last-child"))[1..] == ["in 123 shovelfuls", "9 ft"]
}

test "the captions and the town hall's clock keep the record's time" {
  tab = open_tab("/")
  expect tab.texts(css(".caption .kicker"))[1..9] == [
    "9:00 pm", "9:09 pm", "9:18 pm", "9:27 pm", "Until 10:48 pm", "Until 12:09 am", "Until 1:12 am",
    "Until 4:48 am",
  ]
  read_to(tab, "morning", 0.5)
  expect tab.attribute(css(".picture .clock path:first-of-type"), "transform") == "rotate(504.0)"
}

// The figures, and where each feather, arc and slice is drawn.
fn snapshot(tab: BrowserTab) -> (List<Text>, List<BoundingBox>) {
  figures = tab.texts(css(".stage .tally dd, .picture text"))
  (figures, tab.bounding_boxes(css(".stage .feathers path, .stage .arc, .slice, .gauge .real")))
}

test "scrolling backward unthrows every shovelful" {
  set_time_limit(120s)
  tab = open_tab("/")
  stops = ["shake", "survey", "pawnshop", "ring", "second_duel", "brawl", "audit", "sentence"]
  var forward = List<(List<Text>, List<BoundingBox>)>()
  for chapter in stops {
    read_to(tab, chapter, 0.6)
    forward.push(snapshot(tab))
  }

  read_to(tab, "sentence", 1.0)
  for at, chapter in reverse stops {
    expect snapshot(tab) != forward[at]
    read_to(tab, chapter, 0.6)
    expect snapshot(tab) == forward[at]
  }
}

test "the story keeps its pace on a phone, either way up, and on a tablet" {
  set_time_limit(120s)
  (width, height) = each((375, 667), (844, 390), (820, 1180))
  tab = open_phone(width, height)
  expect tab.count(css(".at-opening")) == 1

  // The baker's 18 feathers are on his roof, then in the air, and then on the barber's.
  stops = [
    ("survey", 0.5, 40, 36), ("baker", 0.05, 22, 36), ("baker", 0.95, 22, 36),
    ("baker", 1.0, 22, 54),
  ]
  for (chapter, progress, baker, barber) in stops {
    read_to(tab, chapter, progress)
    expect numbers(tab, ".picture .pile") == [52, baker, barber, 36, 39, 47, 36]
  }

  read_to(tab, "brawl", 0.6)
  expect tally(tab) == [286, 3086, 3372]
  forward = snapshot(tab)
  read_to(tab, "sentence", 1.0)
  expect tally(tab) == [286, 4047, 4333] and tab.is_visible("“Cluck.”")
  read_to(tab, "brawl", 0.6)
  expect snapshot(tab) == forward
}

test "a phone shows each caption whole, and clear of the picture, while its chapter plays" {
  set_time_limit(120s)
  (width, height) = each((375, 667), (844, 390))
  tab = open_phone(width, height)

  // This case's weather map has the longer caption of a tie.
  tab.visit("/?case=27")
  for chapter in Chapter.all[1..] {
    read_to(tab, chapter.name, 0.7)
    expect tab.count(css(".at-{chapter.name}")) == 1
    box = tab.bounding_box(css("#chapter-{chapter.name} .caption"))
    expect box.y >= 0.0 and box.y + box.height <= F64(height)
    expect not box.overlaps(tab.bounding_box(css(".picture")))
  }
}

test "a small phone on its side doesn't hide the real feathers behind the caption" {
  tab = open_phone(568, 320)
  read_to(tab, "first_duel", 0.5)
  caption = tab.bounding_box(css("#chapter-first_duel .caption"))
  expect not caption.overlaps(tab.bounding_box(css(".stage .tally .real")))
}

test "every size of window shows the sum and the street, with the gauge off its top" {
  set_time_limit(480s)
  tab = open_tab("/")
  read_to(tab, "morning", 0.3)
  for width in [1920, 1024, 840, 760, 640, 568, 480, 400, 320] {
    for percent_of_height in [50, 110, 116, 130, 146, 180, 220] {
      resize_to(tab, width, width * 100 / percent_of_height)
      caption = tab.bounding_box(css("#chapter-morning .caption"))
      for box in tab.bounding_boxes(css(".stage .tally > div, .picture")) {
        expect box.x >= 0.0 and box.x + box.width <= F64(width) and not box.overlaps(caption)
      }

      expect not tab.overflows_horizontally(css(".stage .tally .gap"))
      expect tab.bounding_box(css(".picture")).width > 0.4 * F64(width)
      column = tab.bounding_box(css(".slice.neon-6 .share"))
      total = tab.bounding_box(css(".stage .tally .official"))
      expect column.y < 0.0 and column.x >= total.x + total.width

      // The badge waits at the top, and covers none of the sum or the ticks.
      badge = tab.bounding_box(css(".reading rect"))
      expect 0.0 <= badge.y < badge.height / 4.0
      expect not tab.bounding_boxes(css(".tick, .stage .tally .official"))
        .any(box => box.overlaps(badge))
    }
  }
}

test "a finger throws a shovelful, and unthrows it" {
  tab = open_phone(375, 667)
  read_to(tab, "baker", 0.9)

  // These are in the picture's units, so each swipe is about 170 pixels long. The finger stays
  // down, since the page would coast if it let go.
  tab.finger_down(css(".picture"), 150.0, 700.0)
  tab.finger_move(css(".picture"), 150.0, 200.0)
  wait(100ms)
  expect tally(tab) == [286, 18, 304]
  tab.finger_move(css(".picture"), 150.0, 700.0)
  wait(100ms)
  expect tally(tab) == [286, 0, 286]
}

test "the stage follows a resized window without waiting for a scroll" {
  tab = open_tab("/")
  read_to(tab, "brawl", 0.6)
  tab.resize(1280, each(760, 1000))
  wait(100ms)
  resized = snapshot(tab)
  for distance in [300.0, -300.0] {
    tab.scroll_by(css(".stage .tally"), 0.0, distance)
    wait(100ms)
    expect (snapshot(tab) == resized) == (distance < 0.0)
  }
}

test "a reload in the middle of the night leaves every feather where it was" {
  set_time_limit(120s)
  (width, height) = each((1280, 800), (375, 667))
  tab = open_tab("/")
  tab.resize(width, height)
  read_to(tab, "brawl", 0.6)
  before = snapshot(tab)
  tab.reload()
  wait(100ms)
  expect tally(tab) == [286, 3086, 3372] and tab.count(css(".flying")) == 67 + 16 + 30
  expect snapshot(tab) == before

  // Shovelfuls that this page never saw thrown can still be unthrown.
  read_to(tab, "survey", 0.5)
  expect tally(tab) == [286, 0, 286] and tab.count(css(".stage .arc")) == 0
  expect numbers(tab, ".picture .pile") == [52, 40, 36, 36, 39, 47, 36]
}

test "a witness gives an excuse, the culprit gives a plea, and both are under oath" {
  tab = open_tab("/?case=1817")
  expect tab.texts(css("#chapter-pawnshop :is(h2, blockquote p, cite)")) == [
    "The pawnshop has a loose sign",
    "“It was the sign. In any case, those were loans.”",
    "the pawnshop, under oath",
  ]
  expect tab.texts(css("#chapter-verdict :is(blockquote p, cite)"))
    == ["“What would you give me for one sign, lightly used?”", "the pawnshop, under oath"]
  expect tab.texts(css("#chapter-verdict strong")) == ["18 times", "719", "1 ft 6 in", "6 in"]
}
