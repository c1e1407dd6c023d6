import test_tabs { BrowserTab, css, open_tab, wait }
import ./reader { clock_in }

with test_tabs

const slider = "Times counted so far"

fn counts(tab: BrowserTab) -> Text { tab.texts(css(".trace .figure")).join(" ") }

test "the first witness is the feather that was counted forty times" {
  tab = open_tab("/")
  expect tab.is_visible("Feather 163 was counted forty times")
  expect tab.count(css(".diary li")) == 40 and tab.count(css(".leg")) == 39
  expect counts(tab) == "1× 14× 11× 1× 13× 0× 0× 40×"
  expect tab.texts(css(".diary time")).last() == "4:48 am"
}

test "the slider winds the night back, and stops a replay" {
  tab = open_tab("/")
  tab.click("Play")
  tab.type(slider, "4")
  wait(2s)
  expect counts(tab) == "0× 2× 1× 0× 1× 0× 0× 4×"
  expect tab.count(css(".leg")) == 3 and tab.count(css(".diary .ahead")) == 36
  expect tab.texts(css(".now"))
    == ["9:27 pm Tipped by the pawnshop’s sign onto the baker. Not recognised."]

  // The last flight runs from the pawnshop's pile, at 568, to the baker's, at 208.
  path = tab.attribute(css(".leg.neon-4"), "d") else ""
  expect path.starts_with("M568.0 580.0") and path.ends_with("208.0 580.0")
  expect (tab.attribute(css(".traveller"), "transform") else "").starts_with("translate(208.0 ")
}

test "a replay pauses, goes on from there, and stops at the end" {
  tab = open_tab("/")
  tab.type(slider, "37")
  tab.click("Play")
  wait(1s)
  tab.click("Pause")
  wait(2s)
  expect tab.value(slider) == "38"
  tab.click("Play")
  wait(2s)
  expect tab.value(slider) == "40"
  tab.click("Play")
  expect tab.value(slider) == "1"
}

test "another feather can be picked in the middle of a replay" {
  tab = open_tab("/")
  tab.type(slider, "39")
  tab.click("Play")
  tab.click("Surprise me")
  expect not tab.has_text(css(".statement h3"), "Feather 163 ") and tab.value(slider) == "1"
  tab.click("The one counted forty times")
  wait(1s)
  expect tab.is_visible("Feather 163 was counted forty times") and tab.value(slider) == "2"
}

test "nothing plays by itself for a reader who wants less motion" {
  tab = open_tab("/")
  tab.set_reduced_motion(true)
  tab.click("Surprise me")
  tab.click("The one counted forty times")
  expect tab.value(slider) == "40" and tab.is_visible("Play")
}

test "a replay ends with only the shops that counted the feather lit, at the time of its last landing" {
  tab = open_tab("/?case=42")
  tab.click("Feather 65, counted three times")
  wait(3s)
  expect counts(tab) == "0× 0× 0× 1× 1× 1× 0× 3×" and clock_in(tab, ".trace") == "2:51"
  expect tab.texts(css(".trace .shop:not(.unlit) .sign")) == ["TAILOR", "SPECS", "BOOKS"]
  expect tab.texts(css(".statement p"))
    == ["It was thrown twice, saw three roofs, and ended up on the optician’s."]
}
