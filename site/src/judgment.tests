import test_tabs { css, open_tab }
import ./reader { numbers }

with test_tabs

fn ruling_in(seed: Int) -> List<Text> {
  open_tab("/?case={seed}").texts(css(".ruling h3, .ruling .reasons"))
}

test "an unsafe verdict gives the culprit's figure, and the shop that saves the most" {
  expect ruling_in(1810) == [
    "The verdict is unsafe",
    "Taking the fishmonger’s shovel alone saves 1,359 entries, and leaves 6 ft 2 in on the gauge. "
      + "But the baker’s shovel saves 1,766, which is the most. The court regrets any inconvenience. "
      + "The pitch doesn’t come off.",
  ]
}

test "a tie with the culprit upholds the verdict" {
  words = ruling_in(292)
  expect words[0] == "The verdict is upheld"
  expect words[1].starts_with("Taking the fishmonger’s shovel alone saves 1,830 entries")
}

test "a tie above the culprit names both shops" {
  words = ruling_in(591)
  expect words[0] == "The verdict is unsafe" and words[1].starts_with("Taking the locksmith’s")
  expect words[1].contains("But the barber’s shovel and the pawnshop’s sign each save 1,945, which")
}

test "a verdict is upheld when the culprit's saving is the largest, with no tie" {
  expect ruling_in(1817) == [
    "The verdict is upheld",
    "Taking the pawnshop’s sign alone saves 1,768 entries, and leaves 5 ft 4 in on the gauge. "
      + "Nobody else’s saves more. That is just as well, since the pitch doesn’t come off.",
  ]
  expect numbers(open_tab("/?case=1817"), ".shovels strong").count(saving => saving >= 1768) == 1
}
