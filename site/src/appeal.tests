import test_tabs { BrowserTab, css, open_tab, wait }
import ./reader { all_seven_taken, numbers, read_to, resize_to, scroll_to, tally }

with test_tabs

const baker = "Confiscate the baker’s shovel"
const fishmonger = "Confiscate the fishmonger’s shovel"

// The retrial's sum, with its number of shovelfuls and its depths.
fn sum_in(tab: BrowserTab) -> Text {
  tab.texts(css(".appeal .tally dd")).join(", ").replace(", from one shake,", " +")
}

fn savings_in(tab: BrowserTab) -> List<Int> { numbers(tab, ".savings .amount") }
fn depths_saved(tab: BrowserTab) -> List<Text> { tab.texts(css(".savings .amount + .depth")) }
fn star_in(tab: BrowserTab) -> Text { tab.texts(css(".savings p")).join(" ") }
fn taken_in(tab: BrowserTab) -> List<Text> { tab.texts(css(".shovels :checked + span b")) }

test "at first no shovel is taken, and each says what it alone would save" {
  tab = open_tab("/")
  expect taken_in(tab).is_empty() and tab.is_visible("Pawnshop’s sign")
  expect sum_in(tab) == "286, 7 in + 4,047, 8 ft 5 in, in 123 shovelfuls, 4,333, 9 ft"
  expect savings_in(tab) == [0, 0, 0] and depths_saved(tab) == ["0 in", "0 in", "0 in"]
  alone = [1505, 1766, 1422, 1450, 1619, 1359, 1384]
  expect numbers(tab, ".shovels strong") == alone
  tab.click(baker)
  expect numbers(tab, ".shovels strong") == alone
}

test "taking shovels changes the retrial and the address, and nothing else" {
  set_time_limit(120s)
  tab = open_tab("/")
  tab.click(css(".lineup [aria-label^='Feather 7,']"))
  real = tab.texts(css(".caption, .statement, .ruling, .appendix"))
  tab.click(fishmonger)
  expect sum_in(tab) == "286, 7 in + 2,688, 5 ft 7 in, in 92 shovelfuls, 2,974, 6 ft 2 in"
  expect savings_in(tab) == [673, 686, 1359]
  expect star_in(tab) == "Feather 163 was counted forty times. It is still counted forty times."
  tab.click(baker)
  expect savings_in(tab) == [1288, 1994, 3282]
  expect star_in(tab) == "Feather 163 was counted forty times. It is now counted once."
  expect sum_in(tab) == "286, 7 in + 765, 1 ft 7 in, in 27 shovelfuls, 1,051, 2 ft 2 in"
  expect tab.address() == "/?case=1810&without=baker,fishmonger"
  expect tab.has_text(css(".statement h3"), "Feather 7 was")
  expect tab.texts(css(".caption, .statement, .ruling, .appendix")) == real
  expect numbers(tab, ".balance strong")[0] == 4333

  tab.click(fishmonger)
  expect tab.address() == "/?case=1810&without=baker"
  tab.click(baker)
  expect tab.address() == "/?case=1810" and taken_in(tab).is_empty()
}

test "an address restores the choice, and the story still tells the real night" {
  tab = open_tab("/?case=1810&without=fishmonger,tailor,baker,baker")
  expect taken_in(tab) == ["Baker’s shovel", "Fishmonger’s shovel"]
  expect sum_in(tab) == "286, 7 in + 765, 1 ft 7 in, in 27 shovelfuls, 1,051, 2 ft 2 in"
  read_to(tab, "morning", 0.5)
  expect tally(tab) == [286, 4047, 4333] and tab.is_visible("Feather 163 was counted forty times")
  tab.click("Confiscate the pawnshop’s sign")
  expect tab.address() == "/?case=1810&without=baker,pawnshop,fishmonger"
}

test "with all seven taken, the whole saving is what they threw" {
  tab = open_tab(all_seven_taken)
  expect savings_in(tab) == [4047, 0, 4047]
  expect depths_saved(tab) == ["8 ft 5 in", "0 in", "8 ft 5 in"]
}

test "the savings' depths add up to the depth saved" {
  tab = open_tab("/?case=1810&without=optician,fishmonger")
  expect savings_in(tab) == [1322, 1162, 2484]
  expect depths_saved(tab) == ["2 ft 9 in", "2 ft 5 in", "5 ft 2 in"]

  tab.click("Confiscate the optician’s shovel")
  tab.click(baker)
  expect savings_in(tab) == [1288, 1994, 3282]
  expect depths_saved(tab) == ["2 ft 8 in", "4 ft 2 in", "6 ft 10 in"]

  tab.visit("/?case=42&without=barber")
  expect savings_in(tab) == [672, 1591, 2263]
  expect depths_saved(tab) == ["1 ft 5 in", "3 ft 4 in", "4 ft 9 in"]
  for shop in 0..7 {
    shovel = css(".shovels .neon-{shop} input")
    if not tab.is_checked(shovel) { tab.click(shovel) }
  }

  expect savings_in(tab) == [4039, 0, 4039]
  expect depths_saved(tab) == ["8 ft 5 in", "0 in", "8 ft 5 in"]
}

test "the depth saved is the fall on the gauge, and the verdict agrees with the first saving" {
  tab = open_tab("/?case=1810&without=fishmonger")
  expect tab.texts(css(".appeal .tally .depth")) == ["7 in", "5 ft 7 in", "6 ft 2 in"]
  expect savings_in(tab) == [673, 686, 1359]
  expect depths_saved(tab) == ["1 ft 5 in", "1 ft 5 in", "2 ft 10 in"]
  expect tab.texts(css("#chapter-verdict strong"))[1..] == ["673", "1 ft 5 in", "7 in"]
  expect tab.has_text(css(".ruling"), "leaves 6 ft 2 in on the gauge")
}

test "on a phone each saving's depth fits beside its count, and is the smaller figure" {
  set_time_limit(120s)

  // No depth is longer than "3 ft 10 in".
  (address, depths) = each(
    ("/?case=1918&without=barber", "1 ft 5 in, 2 ft 3 in, 3 ft 8 in"),
    ("/?case=1918&without=baker", "1 ft 1 in, 2 ft 9 in, 3 ft 10 in"),
  )
  tab = open_tab(address)
  expect depths_saved(tab).join(", ") == depths
  for (width, height) in [(320, 568), (568, 320)] {
    resize_to(tab, width, height)
    total = tab.bounding_box(css(".saved .amount"))
    for row in 1..=3 {
      line = ".savings dl > :nth-child({row})"
      (count, box) =
        (tab.bounding_box(css("{line} .amount")), tab.bounding_box(css("{line} .depth")))
      expect count.x + count.width == total.x + total.width
      expect count.x + count.width < box.x and box.x + box.width <= F64(width)
      expect count.y < box.y and box.y + box.height <= count.y + count.height
      expect not tab.overflows_horizontally(css("{line} .depth"))
    }
  }
}

test "a feather can be counted more often though the total falls" {
  expect star_in(open_tab("/?case=42&without=psychic"))
    == "Feather 161 was counted forty times. It is now counted 42 times."
}

test "the keyboard takes and returns a shovel, and neither the reader nor the focus moves" {
  set_time_limit(120s)
  tab = open_tab("/")
  tab.resize(each(1280, 375), 667)
  tab.click("or skip to the feathers")
  tab.focus(baker)
  wait(1s)
  place = tab.bounding_box(baker)
  for is_taken in [true, false] {
    tab.press("space")
    wait(1s)
    expect tab.is_checked(baker) == is_taken
    expect tab.is_focused(baker) and tab.bounding_box(baker) == place
  }

  tab.press("tab")
  expect tab.is_focused("Confiscate the barber’s shovel")
}

test "another case starts with none taken, and a choice adds no step for Back" {
  set_time_limit(120s)
  tab = open_tab("/?case=42&without=psychic")
  tab.click("Open another case")
  wait(1s)
  expect taken_in(tab).is_empty() and not tab.address().contains("without")
  tab.click(baker)
  tab.click("Confiscate the barber’s shovel")
  tab.reload()
  expect taken_in(tab).size == 2
  tab.back()
  expect tab.address() == "/?case=42&without=psychic"
  expect sum_in(tab) == "303, 7 in + 3,395, 7 ft 1 in, in 87 shovelfuls, 3,698, 7 ft 8 in"
}

test "a phone shows the total and all seven shovels together, either way up" {
  set_time_limit(120s)
  tab = open_tab("/")
  for (width, height) in [(320, 568), (375, 667), (568, 320), (932, 430)] {
    resize_to(tab, width, height)

    // This puts the last shovel just above the window's bottom.
    scroll_to(tab, ".rack", y: F64(height) - tab.bounding_box(css(".rack")).height - 2.0)
    before = sum_in(tab)
    tab.click("Confiscate the florist’s shovel")
    total = tab.bounding_box(css(".appeal .tally"))
    expect sum_in(tab) != before and total.y >= 0.0 and not tab.overflows_horizontally(css("html"))
    for shovel in tab.bounding_boxes(css(".shovels label")) {
      expect total.y + total.height <= shovel.y and shovel.y + shovel.height <= F64(height)
      expect shovel.x + shovel.width <= F64(width)
    }
  }
}
