import test_tabs { css, open_tab }
import ./reader { resize_to }

with test_tabs

test "a large window has a unit under each figure" {
  tab = open_tab("/")
  expect tab.texts(css(".picture .unit")) == List.filled(7, Text("in the ledger")) + ["in all"]
  expect not tab.is_visible(css(".legend"))
}

test "a phone says what the figures under the doors are, either way up" {
  set_time_limit(120s)
  (width, height) = each((320, 568), (375, 667), (844, 390))
  tab = open_tab("/")
  resize_to(tab, width, height)
  legends = [
    (".stage", "Feathers entered in each shop’s ledger"),
    (".aftermath", "Feathers entered in each shop’s ledger"),
    (".trace", "Times that each shop counted this feather"),
  ]
  for (part, text) in legends {
    expect tab.texts(css("{part} .legend, {part} .unit")) == [text, "in all"]
    (legend, frame) = (tab.bounding_box(css("{part} .legend")), tab.bounding_box(css(part)))
    expect legend.height >= 9.0 and legend.y + legend.height <= frame.y + frame.height
  }
}
