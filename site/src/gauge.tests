import test_tabs { css, open_tab }
import ./reader { numbers, read_to }

with test_tabs

test "the gauge starts modestly, and ends off the top of the screen" {
  tab = open_tab("/")
  expect tab.texts(css(".reading")) == ["↑ 9 ft"]
  read_to(tab, "survey", 0.5)
  expect tab.texts(css(".reading")) == ["7 in"]
  expect tab.attribute(css(".gauge .real"), "height") == "89.4"

  read_to(tab, "morning", 0.5)
  expect tab.texts(css(".reading")) == ["↑ 9 ft"]
  expect tab.attribute(css(".gauge .real"), "height") == "89.4"
  var top = tab.bounding_box(css(".gauge .real")).y
  for slice in tab.bounding_boxes(css(".slice .share")) {
    expect (slice.y + slice.height - top).abs() < 0.5
    top = slice.y
  }

  expect top < 0.0

  // A foot is 480 feathers, on the same scale as the real 286.
  expect tab.attribute(css(".tick", text: "2 ft –"), "y")?.to_float() == -300.0
}

test "the audit hands every recount back, and leaves the real snow" {
  tab = open_tab("/")
  read_to(tab, "audit", 1.0)
  recounts = [649, 615, 382, 550, 571, 673, 607]
  expect numbers(tab, ".slice text") == recounts
  expect tab.texts(css(".reading")) == ["7 in"]

  per_feather = tab.bounding_box(css(".gauge .real")).height / 286.0
  walls = tab.bounding_boxes(css(".picture .shop .wall"))
  for shop, slice in tab.bounding_boxes(css(".slice .share")) {
    expect (slice.height - per_feather * F64(recounts[shop])).abs() < 0.5
    expect walls[shop].x < slice.x < walls[shop].x + walls[shop].width and slice.y > 0.0
  }
}

test "partway through the audit, the gauge has lost just the slices that have left it" {
  tab = open_tab("/")
  read_to(tab, "audit", 0.62)
  expect numbers(tab, ".slice text") == [571, 673, 607]

  // That leaves 2,482 of the 4,333.
  expect tab.texts(css(".reading")) == ["5 ft 2 in"]
}

test "the badge rides on the column until that leaves the screen, and never touches a tick" {
  set_time_limit(300s)
  (window_width, height) = each((1280, 800), (375, 667))
  tab = open_tab("/")
  tab.resize(window_width, height)
  for chapter in ["ring", "second_duel", "brawl", "audit", "verdict"] {
    for tenths in 0..=10 {
      read_to(tab, chapter, F64(tenths) / 10.0)
      badge = tab.bounding_box(css(".reading rect"))
      ticks = tab.bounding_boxes(css(".tick"))
      expect ticks.size >= 7 and not ticks.any(tick => tick.overlaps(badge))
      expect tab.bounding_box(css(".reading text")).width < badge.width
      if chapter == "audit" or chapter == "verdict" { continue }

      top = tab.bounding_boxes(css(".slice .share")).map(slice => slice.y).min() else 0.0
      is_at_top = 0.0 <= badge.y < badge.height / 4.0
      is_riding = 0.0 <= top - badge.y - badge.height < badge.height / 4.0
      expect if top < 0.0 {
        is_at_top
      } else {
        is_riding or (is_at_top and top < 2.0 * badge.height)
      }

      expect tab.has_text(css(".reading"), "↑") == (top < 0.0)
    }
  }
}
