// The keyboard's focus can be seen, wherever it goes on the page.
import test_tabs { BrowserTab, css, open_blank_tab, wait }

with test_tabs

// What has the focus is in the window, or fills it, and nothing lies over its top or its bottom.
fn expect_focus_in_sight(tab: BrowserTab, width: Int, height: Int) {
  wait(100ms)
  box = tab.bounding_box(css(":focus"))
  (top, bottom) = (max(box.y, 0.0), min(box.y + box.height, F64(height)))
  expect 0.0 <= box.x and box.x + box.width <= F64(width)
  expect bottom - top > min(box.height, F64(height)) - 1.0

  // This step fails if something else is at the point.
  for y in [top + 2.0, bottom - 2.0] { tab.point_at(css(":focus"), box.width / 2.0, y - box.y) }
  expect tab.bounding_box(css(":focus")) == box
}

test "the skip link is in sight when it has the focus, and Enter goes to the feathers" {
  set_time_limit(120s)
  (width, height, keys) =
    each((320, 568, "tab"), (375, 553, "tab"), (960, 1000, "tab tab shift+tab"))
  tab = open_blank_tab()
  tab.resize(width, height)
  tab.visit("/")
  for key in keys.words() { tab.press(key) }
  expect tab.is_focused("or skip to the feathers")
  expect_focus_in_sight(tab, width, height)
  tab.press("enter")
  wait(100ms)
  expect tab.bounding_box(css("#witnesses")).y.abs() < 1.0
}

test "whatever Tab or Shift+Tab reaches is in sight" {
  set_time_limit(480s)
  (width, height) = each((320, 568), (320, 256), (568, 320), (700, 600), (820, 1180), (1280, 800))
  tab = open_blank_tab()
  tab.resize(width, height)
  tab.visit("/")
  for (key, last) in [("tab", "Open another case"), ("shift+tab", "or skip to the feathers")] {
    while not tab.is_focused(last) {
      tab.press(key)
      expect_focus_in_sight(tab, width, height)
    }
  }
}
