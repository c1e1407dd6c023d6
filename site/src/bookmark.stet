// The reader's place on the page. A browser keeps its scroll distance when the window changes, but
// chapters are measured in window heights, so that distance would lead to another moment.
import page
import ./script { Chapter }

// The chapter that's being read is the one that crosses a line this far down the window.
pub fn reading_line() -> F64 { 0.75 * F64(Window.size().1) }

// The reader is `share` of the way from one landmark to the next. `story` is the story's box when
// they were last there.
pub type Bookmark { landmark: Int, share: F64, story: page.Rect }

pub fn Bookmark.new() -> Bookmark {
  (stops, scrolled) = (landmarks(), -box_of("main").y)
  landmark = stops[..stops.size - 1].find_last_where(stop => stop < scrolled) else 0
  (start, end) = (stops[landmark], stops[landmark + 1])
  share = if start < end { (scrolled - start) / (end - start) } else { 1.0 }
  Bookmark { landmark, share, story: box_of(".story") }
}

// Scrolls back to the bookmark if the story has changed size, and otherwise moves with the reader.
// The window's own size won't do, since a phone's address bar changes that in mid-swipe.
pub fn Bookmark.keep_place(edit self) {
  story = box_of(".story")
  if (story.width - @story.width).abs() + (story.height - @story.height).abs() >= 1.0 {
    stops = landmarks()
    (start, end) = (stops[@landmark], stops[@landmark + 1])
    Window.scroll("html", 0, (start + (end - start) * @share).round().to_int_clamped())
    @story = box_of(".story")
  } else if story.y != @story.y {
    self = Bookmark()
  }
}

// The scroll distances of the page's top, the chapters' edges, the later sections, and its end.
fn landmarks() -> List<F64> {
  whole = box_of("main")
  chapters = Chapter.all[1..].map(chapter => box_of("#chapter-{chapter.name}"))
  edges = [chapters[0].y] + chapters.map(box => box.y + box.height)

  // The page scrolls by whole pixels, and a stray half would grow with the section that it's in.
  end = (whole.height - F64(Window.size().1)).round()
  sections =
    [".tracer", ".appeal", ".appendix"].map(part => min((box_of(part).y - whole.y).round(), end))
  [0.0] + edges.map(edge => edge - whole.y - reading_line()) + sections + [end]
}

fn box_of(selector: Str) -> page.Rect {
  page.rect(selector) else panic("the whole page is drawn before it's measured")
}
