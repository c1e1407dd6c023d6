import test_tabs { css, open_tab }
import ./reader { read_to }

test "Mother Holle protests, sleeps through the storm, and sleeps again on the way back"
    with test_tabs {
  set_time_limit(120s)
  tab = open_tab("/?case=42")
  expect tab.texts(css(".holle text")) == ["“Once. I shook it once.”"]
  stops = [
    ("shake", ""), ("ring", "z z Z"), ("brawl", "z z Z"), ("morning", ""), ("brawl", "z z Z"),
  ]
  for (chapter, said) in stops {
    read_to(tab, chapter, 0.5)
    expect tab.texts(css(".holle text")).join(" ") == said
  }
}
