import test_tabs { BoundingBox, BrowserTab, css, open_tab }
import ./reader { all_seven_taken, resize_to, scroll_to }

with test_tabs

fn line_in(tab: BrowserTab, name: Str) -> List<Text> {
  written = tab.attribute(css("polyline.{name}"), "points") else ""
  written.split(' ').list().map(point => Text(point))
}

test "the chart has both nights, from the shake to the real night's last shovelful" {
  tab = open_tab("/")
  real = line_in(tab, "real-night")
  expect real.size == 53 and [real[0], real[20], real[52]] == ["0,286", "20,1146", "52,4333"]
  expect line_in(tab, "retrial") == real
  expect tab.texts(css(".hour")) == ["9:00 pm", "12:00 am", "3:00 am"]

  tab.click("Confiscate the fishmonger’s shovel")
  expect line_in(tab, "retrial")[20] == "20,1146" and line_in(tab, "retrial")[52] == "52,2974"
  tab.click("Confiscate the baker’s shovel")
  expect line_in(tab, "retrial")[20] == "20,600" and line_in(tab, "real-night") == real
  expect tab.texts(css("figcaption span")) == [
    "The real night: 1,146 at midnight, 4,333 at 4:48 am",
    "The retrial: 600 at midnight, 1,051 at 4:48 am",
    "The 286 real feathers",
  ]
}

test "with all seven taken the line is level, and each line is where the scales say" {
  tab = open_tab(all_seven_taken)
  expect line_in(tab, "retrial") == List.filled_by(53, round => "{round},286")

  axes = tab.bounding_box(css(".axes"))
  marks = [("polyline.real-night", 4333.0), ("rect.fallen", 286.0)]
  for (mark, total) in marks {
    box = tab.bounding_box(css(mark))
    expect (box.y - axes.y - axes.height * (1.0 - total / 5000.0)).abs() < 0.5
    expect (box.width - axes.width).abs() < 0.5
  }

  expect tab.attribute(css(".level", text: "4,000"), "y") == "20.00%"
  expect tab.attribute(css(".hour", text: "12:00 am"), "x") == "38.46%"
}

test "a line marks nine feet whatever is taken, and the real night ends above it" {
  set_time_limit(120s)
  tab = open_tab(each("/?case=1810", all_seven_taken, "/?case=1918&without=barber"))
  expect tab.texts(css(".emergency text")) == ["9 ft"]
  expect tab.name_of(css(".axes")).ends_with("the emergency was declared, at 9 ft")
  for (width, height) in [(1280, 800), (320, 568), (568, 320)] {
    resize_to(tab, width, height)
    (axes, line) = (tab.bounding_box(css(".axes")), tab.bounding_box(css(".emergency line")))
    expect (line.y - axes.y - axes.height * (1.0 - 4320.0 / 5000.0)).abs() < 0.1
    expect (line.x - axes.x).abs() < 0.5 and (line.width - axes.width).abs() < 0.5
    expect tab.bounding_box(css("polyline.real-night")).y < line.y

    label = tab.bounding_box(css(".emergency text"))
    expect 0.0 <= line.y - label.y - label.height < 4.0
    expect not tab.bounding_boxes(css(".level")).any(other => other.overlaps(label))
  }
}

fn fixtures_in(tab: BrowserTab) -> List<BoundingBox> {
  tab.bounding_boxes(css(".shovels label, .axes text, .emergency, polyline.real-night, .ruling"))
}

test "no choice moves the scales, the shovels or the ruling" {
  set_time_limit(120s)
  tab = open_tab("/")
  resize_to(tab, each(1280, 320), 800)
  scroll_to(tab, ".shovels", y: 300.0)
  before = fixtures_in(tab)
  for shop in 0..7 {
    tab.click(css(".shovels .neon-{shop}"))
    expect fixtures_in(tab) == before and tab.count(css(".shovels :checked")) == shop + 1
  }
}

test "the hours of the longest night on file stay apart on a small phone" {
  tab = open_tab("/?case=38280")
  tab.resize(320, 568)
  expect tab.texts(css(".hour")) == ["9:00 pm", "12:00 am", "3:00 am", "6:00 am"]
  hours = tab.bounding_boxes(css(".hour"))
  for at in 1..hours.size { expect not hours[at].overlaps(hours[at - 1]) }
  expect not tab.overflows_horizontally(css("figcaption span"))
}
