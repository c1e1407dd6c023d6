import test_tabs { BrowserTab, css, open_tab, wait }
import ./reader { read_to }

with test_tabs

test "the first case's street is drawn in order" {
  expect open_tab("/").texts(css(".picture .sign"))
    == ["SPECS", "BAKER", "BARBER", "BOOKS", "PAWN", "FISH", "FLORIST"]
}

test "the address chooses the case" {
  tab = open_tab("/?case=1817")
  expect tab.texts(css(".picture .sign"))[..2] == ["PAWN", "FISH"]
  expect tab.texts(css(".balance strong")) == ["4,349", "4,080", "269"]
  expect tab.is_visible("It was the pawnshop")
}

test "the example in README.md has the figures that it gives" {
  tab = open_tab("/?case=42&without=baker,pawnshop")
  expect tab.has_text(css(".lede"), "nine feet of snow on Eiderdown Row")
  read_to(tab, "morning", 0.5)
  expect tab.texts(css(".stage :is(.amount, .depth)"))
    == ["303", "7 in", "4,039", "8 ft 5 in", "4,342", "9 ft"]
  expect tab.is_visible("It was the baker")
    and tab.texts(css("#chapter-verdict strong"))[1] == "706"
  expect tab.texts(css(".appeal :is(.official, .saved) dd"))
    == ["2,301", "4 ft 9 in", "2,041", "4 ft 3 in"]
}

test "a mistyped case number gives the first case" {
  expect open_tab("/?case=snow").texts(css(".opening .kicker")) == ["Case no. 1810"]
}

test "the least case number has a night, and one that's too large to read gives the first case" {
  tab = open_tab("/?case=-9223372036854775808")
  expect tab.texts(css(".balance strong")) == ["4,371", "4,108", "263"]
  expect tab.is_visible("It was the bookseller")
  tab.visit("/?case=9223372036854775808")
  expect tab.texts(css(".opening .kicker")) == ["Case no. 1810"]
}

test "a shop's name in the address is only read in lower case" {
  tab = open_tab("/?case=42&without=Baker,barber")
  expect tab.texts(css(".shovels :checked + span b")) == ["Barber’s shovel"]
  expect tab.texts(css(".appeal .official .amount")) == ["2,079"]
}

test "/index.html takes a case and shovels, and keeps the reader's place and choice" {
  set_time_limit(120s)
  expect open_tab("/index.html").texts(css(".opening .kicker")) == ["Case no. 1810"]

  tab = open_tab("/index.html?case=42&without=baker")
  expect tab.texts(css(".opening .kicker")) == ["Case no. 42"]
  expect tab.texts(css(".shovels :checked + span b")) == ["Baker’s shovel"]
  expect tab.texts(css(".appeal .official .amount")) == ["2,475"]

  barber = "Confiscate the barber’s shovel"
  tab.focus(barber)
  wait(1s)
  place = tab.bounding_box(barber)
  tab.press("space")
  wait(1s)
  expect tab.is_focused(barber) and tab.bounding_box(barber) == place
  tab.reload()
  expect tab.texts(css(".shovels :checked + span b")) == ["Baker’s shovel", "Barber’s shovel"]
}

// All that the page says, apart from its address.
fn contents(tab: BrowserTab) -> Text { "{tab.title()}\n{tab.screen().cut('\n').1 else ""}" }

test "/index.html is the same page as /, whatever the query and whatever the reader does" {
  set_time_limit(120s)
  query = each("", "?case=snow", "?without=pawnshop,tailor&case=-3", "?case=27#witnesses")
  (plain, named) = (open_tab("/{query}"), open_tab("/index.html{query}"))
  expect contents(named) == contents(plain)
  for control in [".lineup [aria-label^='Feather 7,']", ".shovels .neon-0", ".shovels .neon-5"] {
    for tab in [plain, named] { tab.click(css(control)) }
    expect named.texts(css(".statement h3, .appeal")) == plain.texts(css(".statement h3, .appeal"))
    expect named.address() == "/index.html{plain.address()[1..]}"
  }

  // A host may have nothing at "/".
  named.click("Open another case")
  expect named.address().starts_with("/index.html?case=")
}

test "any other path is still not the story" {
  expect open_tab(each("/about.html", "/index.html/more")).count(css(".story")) == 0
}

test "another case starts from the top, survives a reload, and can be left by Back" {
  set_time_limit(120s)
  tab = open_tab("/")
  tab.click("Feather 24, counted four times")
  tab.click("Open another case")
  wait(1s)
  expect tab.address().starts_with("/?case=") and tab.count(css(".at-opening")) == 1
  expect tab.has_text(css(".statement h3"), "forty times") and tab.is_visible("Play")

  story = tab.texts(css(".caption"))
  tab.reload()
  expect tab.texts(css(".caption")) == story
  tab.back()
  expect tab.texts(css(".caption")) != story and tab.is_visible("It was the fishmonger")
}

test "the page fits a phone, with the opening below the stage" {
  tab = open_tab("/")
  tab.resize(360, 740)
  expect not tab.overflows_horizontally(css("html"))
  for box in tab.bounding_boxes(
    css(".tally > div, .caption, .trace, .lineup, .appeal > *, .timeline text, .appendix tbody tr")
  ) {
    expect box.x >= 0.0 and box.x + box.width <= 360.0
  }

  expect not tab.bounding_box(css("h1")).overlaps(tab.bounding_box(css(".stage")))
}

test "a reader who does things at random can't break it" {
  set_time_limit(180s)
  open_tab("/").run_random_steps(25)
}
