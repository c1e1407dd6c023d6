import test_tabs { css, open_tab, wait }

with test_tabs

test "every feather is in the line-up, under the number of times that it was counted" {
  tab = open_tab("/")
  expect tab.count(css(".lineup input")) == 286 and tab.count(css(".lineup .neon-0")) == 52
  expect tab.texts(css(".lineup b"))[..4] == ["40×", "38×", "36×", "34×"]
  expect tab.is_checked("Feather 163, counted forty times")
}

test "picking a feather replays its own night" {
  tab = open_tab("/")
  tab.click("Feather 24, counted four times")
  wait(3s)
  expect tab.is_visible("Feather 24 was counted four times")
  expect tab.texts(css(".diary time")) == ["9:00 pm", "3:18 am", "4:30 am", "4:48 am"]
  expect tab.texts(css(".trace .figure")).join(" ") == "1× 2× 1× 0× 0× 0× 0× 4×"
  tab.click("The one counted forty times")
  expect tab.is_checked("Feather 163, counted forty times")
}

test "a feather that never moved has nothing to replay, even if another was in the air" {
  tab = open_tab("/")
  tab.click("Play")
  wait(1s)
  tab.click("Feather 1, counted once")
  wait(1s)
  expect tab.is_disabled("Play")
  expect tab.count(css(".diary li")) == 1 and tab.count(css(".leg")) == 0
}

test "the arrow keys move along the line-up" {
  tab = open_tab("/")
  tab.press_in("Feather 163, counted forty times", "right")
  expect tab.is_visible("Feather 118 was counted 38 times")
}
