// What the page tests share: a reader who scrolls, and reads figures off the page.
import test_tabs { BrowserTab, css, open_blank_tab, wait }
import ./script { Chapter }

// The first case, 1810, with every shovel confiscated.
pub const all_seven_taken = "/?without=optician,baker,barber,bookseller,pawnshop,fishmonger,florist"

// These are the pace that the story should keep. The page has its own numbers, in bookmark.stet and
// story.stet, and they aren't shared so that a slip there fails a test.

// The reader's eye is this far down the window.
const eye_level = 0.75

// A chapter holds still for this share of its length, and then plays for this share.
const still_share = 0.15
const playing_share = 0.65

// That ends at 0.8. This is a little further, so that a scroll by whole pixels can't fall short.
const played_out_share = 0.82

pub fn open_phone(width: Int, height: Int) -> BrowserTab {
  tab = open_blank_tab()
  tab.add_touch_screen()
  tab.resize(width, height)
  tab.visit("/")
  tab
}

// Resizes the window, and gives the page time to follow.
pub fn resize_to(tab: BrowserTab, width: Int, height: Int) {
  tab.resize(width, height)
  wait(50ms)
}

// A tab can't be asked for its size, but a chapter's length is a percentage of the window's height.
// The brawl is far too long for its caption to stretch it.
fn window_height(tab: BrowserTab) -> F64 {
  (100.0 * tab.bounding_box(css("#chapter-brawl")).height / F64(Chapter.brawl.length)).round()
}

test "the window's height is read off the page, whatever its shape" with test_tabs {
  set_time_limit(120s)
  tab = open_phone(375, 667)
  expect window_height(tab) == 667.0
  for (width, height) in [(320, 256), (844, 300), (820, 1180), (1280, 800)] {
    resize_to(tab, width, height)
    expect window_height(tab) == F64(height)
  }
}

// Scrolls until a part's top is `y` pixels down the window, or as near as the page goes.
pub fn scroll_to(tab: BrowserTab, selector: Str, y: F64 = 0.0) {
  tab.scroll_by(css("main"), 0.0, tab.bounding_box(css(selector)).y - y)
  wait(100ms)
}

// Scrolls to where a chapter has played this far, from 0 to 1.
pub fn read_to(tab: BrowserTab, chapter: Str, progress: F64) {
  box = tab.bounding_box(css("#chapter-{chapter}"))
  share = if progress == 1.0 { played_out_share } else { still_share + playing_share * progress }
  distance = box.y + box.height * share - eye_level * window_height(tab)
  tab.scroll_by(css(".stage .tally"), 0.0, distance.round())
  wait(100ms)
}

// How far through a chapter's length the reader's eye is, from 0 to 1.
pub fn share_read(tab: BrowserTab, chapter: Str) -> F64 {
  box = tab.bounding_box(css("#chapter-{chapter}"))
  (eye_level * window_height(tab) - box.y) / box.height
}

pub fn numbers(tab: BrowserTab, selector: Str) -> List<Int> {
  tab.texts(css(selector)).map(text => text.replace(",", "").to_int() else panic("not a number"))
}

// The real feathers, the gap and the official total.
pub fn tally(tab: BrowserTab) -> List<Int> { numbers(tab, ".stage .tally .amount") }

// The time that the hands of a picture's clock point to, as in "3:54".
pub fn clock_in(tab: BrowserTab, picture: Str) -> Text {
  hours = angle_of(tab, "{picture} .clock path:first-of-type") / 30.0
  minutes = angle_of(tab, "{picture} .clock path:last-of-type") / 6.0
  "{hours.floor().to_fixed(0)}:{minutes.round().to_int_clamped().zero_pad(2)}"
}

fn angle_of(tab: BrowserTab, hand: Str) -> F64 {
  turn = tab.attribute(css(hand), "transform") else panic("it isn't turned")
  degrees = turn.replace("rotate(", "").replace(")", "").to_float() else panic("not an angle")
  degrees.floor_mod(360.0)
}

// How many of a picture's feathers lie above each shop. Those in the air are left out.
pub fn feathers_on_roofs(tab: BrowserTab, picture: Str) -> List<Int> {
  feathers = tab.bounding_boxes(css("{picture} .feathers path:not(.flying)"))
  tab.bounding_boxes(css("{picture} .shop .wall"))
    .map(wall => Int(feathers.count(box => wall.x < box.x < wall.x + wall.width)))
}
