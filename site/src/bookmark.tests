import test_tabs { css, open_tab, wait }
import ./reader { open_phone, read_to, resize_to, scroll_to, share_read, tally }

with test_tabs

test "turning a phone leaves the reader at the same moment of the night" {
  set_time_limit(120s)
  tab = open_phone(390, 844)
  read_to(tab, "second_duel", 0.5)
  expect tally(tab) == [286, 1329, 1615]
  tab.resize(844, 390)
  wait(100ms)
  expect tally(tab) == [286, 1329, 1615]
}

// Each differs from the last by a turn, a zoom, or just its height or its width.
const windows: List<(Int, Int)> = [
  (390, 844), (844, 390), (844, 1100), (1920, 1100), (960, 550), (1280, 800),
]

test "a reader keeps their place in every chapter, however the window changes" {
  set_time_limit(480s)
  tab = open_tab("/")
  for at, chapter in Chapter.all[1..] {
    read_to(tab, chapter.name, F64(at % 5) / 4.0)
    share = share_read(tab, chapter.name)
    for (width, height) in windows {
      resize_to(tab, width, height)
      expect tab.count(css(".at-{chapter.name}")) == 1

      // The page scrolls by whole pixels.
      expect (share_read(tab, chapter.name) - share).abs() < 0.005
    }
  }
}

test "a reader stays at the top, any later section or the end as the window changes" {
  set_time_limit(180s)
  tab = open_tab("/")

  // `edge` is 0 for a part whose top is at the window's top, and 1 for their bottoms.
  parts = [(".story", 0.0), (".tracer", 0.0), (".appeal", 0.0), (".appendix", 0.0), ("footer", 1.0)]
  for (part, edge) in parts {
    scroll_to(tab, part)
    for (width, height) in windows {
      resize_to(tab, width, height)
      box = tab.bounding_box(css(part))
      adrift = box.y + edge * (box.height - F64(height))

      // In a tall window, the page ends before the appendix can reach the top.
      footer = tab.bounding_box(css("footer"))
      expect min(adrift, footer.y + footer.height - F64(height)).abs() < 3.0
    }
  }
}
