import test_tabs { BrowserTab, css, open_tab, wait }
import ./reader { numbers, read_to, resize_to, scroll_to, tally }
import ./script { Chapter }

with test_tabs

fn depths(tab: BrowserTab) -> List<Text> { tab.texts(css(".stage .depth")) }

test "each figure of the story's sum has its depth, on the way down and on the way up" {
  set_time_limit(120s)
  tab = open_tab("/")
  stops: List<(Text, F64, List<Int>, List<Text>)> = [
    ("shake", 0.25, [286, 286, 0], ["7 in", "7 in", "0 in"]),
    ("shake", 0.8, [286, 115, 171], ["7 in", "3 in", "4 in"]),
    ("survey", 0.5, [286, 0, 286], ["7 in", "0 in", "7 in"]),
    ("barber", 1.0, [286, 39, 325], ["7 in", "1 in", "8 in"]),
    ("ring", 1.0, [286, 375, 661], ["7 in", "9 in", "1 ft 4 in"]),
    ("morning", 0.5, [286, 4047, 4333], ["7 in", "8 ft 5 in", "9 ft"]),
  ]
  for (chapter, progress, counts, expected) in stops + stops.reversed() {
    read_to(tab, chapter, progress)
    expect tally(tab) == counts and depths(tab) == expected
  }
}

test "the sum's depths add up where the counts' odd feathers make another inch" {
  tab = open_tab("/?case=42")
  read_to(tab, "shake", 0.75)
  expect tally(tab) == [303, 152, 151] and depths(tab) == ["7 in", "4 in", "3 in"]
  read_to(tab, "morning", 0.5)
  expect tally(tab) == [303, 4039, 4342] and depths(tab) == ["7 in", "8 ft 5 in", "9 ft"]
}

test "the official total's depth is the gauge's, until the audit takes the gauge apart" {
  set_time_limit(180s)
  tab = open_tab("/?case=1918")
  for chapter in Chapter.all[Int(Chapter.shake)..Int(Chapter.audit)] {
    for progress in [0.7, 1.0] {
      read_to(tab, chapter.name, progress)
      expect depths(tab)[2] == tab.texts(css(".reading"))[0].replace("↑ ", "")
    }
  }

  read_to(tab, "audit", 1.0)
  expect tally(tab) == [320, 4108, 4428] and depths(tab) == ["8 in", "8 ft 6 in", "9 ft 2 in"]
  expect tab.texts(css(".reading")) == ["8 in"]
}

test "a screen reader gets each depth straight after its count, under the same term" {
  tab = open_tab("/?case=1810&without=optician,fishmonger")
  expect tab.texts(css("[role=status] .tally :is(dt, dd)")) == [
    "Real feathers", "286", "7 in", "from one shake",
    "Counted again", "1,563", "3 ft 3 in", "in 56 shovelfuls",
    "Official total", "1,849", "3 ft 10 in",
  ]
}

// The depths are on one line, each under its own count, smaller than it, and inside its column.
fn expect_depths_fit(tab: BrowserTab, part: Str) {
  counts = tab.bounding_boxes(css("{part} .tally .amount"))
  boxes = tab.bounding_boxes(css("{part} .tally .depth"))
  for at, column in ["real", "gap", "official"] {
    (count, box) = (counts[at], boxes[at])
    expect box.y == boxes[0].y and box.x == count.x and box.width == count.width
    expect box.y >= count.y + count.height and box.height < count.height
    expect not tab.overflows_horizontally(css("{part} .tally .{column}"))
  }
}

// The last two have lost some of their height to the browser's bars.
const phones: List<(Int, Int)> = [(320, 568), (568, 320), (320, 454), (844, 300)]

test "on a phone the story's depths fit, and the sum covers nothing in the picture" {
  set_time_limit(240s)
  tab = open_tab("/?case=1918")
  for (width, height) in phones {
    resize_to(tab, width, height)
    for chapter in ["shake", "survey", "ring", "morning", "sentence"] {
      read_to(tab, chapter, 0.6)
      expect_depths_fit(tab, ".stage")
      figures = tab.bounding_boxes(css(".stage .tally > div"))
      for part in [".holle", ".reading", ".stage .shovel"] {
        boxes = tab.bounding_boxes(css(part))
        expect not boxes.is_empty()
        for box in boxes { expect not figures.any(figure => figure.overlaps(box)) }
      }
    }
  }
}

test "on a phone the appeal's depths fit, and the sum never covers the shovel that has the focus" {
  set_time_limit(120s)
  tab = open_tab("/?case=1918&without=barber")
  expect numbers(tab, ".appeal .tally .amount") == [320, 2328, 2648]
  expect tab.texts(css(".appeal .tally .depth")) == ["8 in", "4 ft 10 in", "5 ft 6 in"]
  for (width, height) in phones {
    resize_to(tab, width, height)

    // The reader has gone on to the savings, and comes back by the keyboard.
    scroll_to(tab, ".rack")
    expect_depths_fit(tab, ".appeal")
    for shop in reverse 0..7 {
      tab.focus(css(".shovels .neon-{shop} input"))
      wait(100ms)
      sum = tab.bounding_box(css(".appeal .sum"))
      expect sum.y + sum.height <= tab.bounding_box(css(".shovels .neon-{shop}")).y
    }
  }
}
