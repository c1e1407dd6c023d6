// What the page tests share: a reader who scrolls, and reads figures off the page.
import test_tabs { BrowserTab, css, wait }

// Scrolls to where a chapter has played this far, from 0 to 1. `height` is the window's.
pub fn read_to(tab: BrowserTab, chapter: Str, progress: F64, height: Int = 800) {
  box = tab.bounding_box(css("#chapter-{chapter}"))
  share = if progress == 1.0 { 0.82 } else { 0.15 + 0.65 * progress }
  reading_line = 0.75 * F64(height)
  tab.scroll_by(css(".stage .tally"), 0.0, (box.y + box.height * share - reading_line).round())
  wait(100ms)
}

pub fn numbers(tab: BrowserTab, selector: Str) -> List<Int> {
  tab.texts(css(selector)).map(text => text.replace(",", "").to_int() else panic("not a number"))
}

// The real feathers, the gap and the official total.
pub fn tally(tab: BrowserTab) -> List<Int> { numbers(tab, ".stage .tally .amount") }

// The time that the hands of a picture's clock point to, as in "3:54".
pub fn clock_in(tab: BrowserTab, picture: Str) -> Text {
  hours = angle_of(tab, "{picture} .clock path:first-of-type") / 30.0
  minutes = angle_of(tab, "{picture} .clock path:last-of-type") / 6.0
  "{hours.floor().to_fixed(0)}:{minutes.round().to_int_clamped().zero_pad(2)}"
}

fn angle_of(tab: BrowserTab, hand: Str) -> F64 {
  turn = tab.attribute(css(hand), "transform") else panic("it isn't turned")
  degrees = turn.replace("rotate(", "").replace(")", "").to_float() else panic("not an angle")
  degrees.floor_mod(360.0)
}
