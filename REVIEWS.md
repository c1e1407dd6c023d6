# Reviews

## 2027-01-08, at e990ad3

I found no wrong figure, panic or hang. There are two small bugs, and both are figures that can't be
read.

### What I tried

- **Cases 0 to 99,999,** with their captions and rulings, in a native build of the rules. A separate
  model agreed on every total, culprit, most counted feather and verdict, ties included.
- **Twelve extreme or tied cases,** on the built page in Chromium. For all 128 choices of shovels,
  the sum, savings, depths, piles, ledgers and chart matched the model. At 74 places in the story the
  sum added up, and the stage was the same going up as going down. In two, I picked every feather.
- **The controls:** picking during a replay, the slider, arrow keys, reduced motion, 300 quick ticks,
  the skip link twice, reload, Back and Forward, a dragged window, and 24 odd addresses.
- **29 windows,** from 320 by 256 to 3840 by 2160. The story's sum covered nothing in any of them.
- **Not tried:** another browser, a real phone or a screen reader.

### Bugs, worst first

1. **A tall pile hides the busiest route's figure.**
   - Input: Open `/?case=59638` at 390 by 664, and scroll to "The weather map".
   - Right: The lit route's label reads "623 feathers", as the caption says. It's the map's only label.
   - Seen: The tailor's pile and its "196" cover the 623, and only "feathers" can be read. At 1280 by
     800 they cover part of the number. Cases 20466 and 1125 show "607 feath" and "720 feath" on the
     phone. It's rare: I estimate a few dozen of the 100,000 cases.
2. **With large type, a narrow phone cuts off a saving's depth.**
   - Input: Set the browser's font size to 24 px, open `/?case=1918&without=barber` at 320 by 568,
     and scroll to the savings.
   - Right: The first depth reads "1 ft 5 in". README.md says that the savings fit a phone.
   - Seen: It reads "1 ft 5". It runs 17 px off the screen, which doesn't scroll sideways. Some
     shovels' names also spill out of their boxes. The savings fit at 20 px, or at 360 wide.

### For the owner to decide

README.md names the first three gaps. I tried each.

1. **Back can lose the reader's place.** At 844 by 390, go to the end of case 1810, open another
   case, turn the phone upright and go Back. The reader lands in the middle of "Blizzard conditions",
   and not at the end. Leaving the site, resizing and coming Back misses the place too.
2. **From the audit on, the official total's depth isn't the gauge's,** though the ticket says that it
   must be. In case 1810 the sum says "9 ft" beside a gauge of "7 in". That looks like the audit's point.
3. **The appeal's sum covers shovels** as they scroll under it on a phone, though the ticket says that
   it covers none. README.md says that all seven fit below it. They do at 568 by 320, but not at
   480 by 268.
4. **A caption's depth can wrap.** At 320 by 454, case 1810's verdict breaks "1 ft 4 in" over two
   lines. "No depth wraps" may be meant only of the sum and the savings.
5. **`/index.html` shows "There's nothing at this address."** That matters if a host links to it.

## 2027-01-08, a second review, at 4662590

I looked where the review above didn't, and found no wrong figure, panic or hang. There are two more
small bugs, and both are things that can't be seen. The code hasn't changed, so the two above remain.

### What I tried

All but the last of these were on the built page, in Chromium.

- **Cases 2,000 to 2,999, one after another in one tab.** A separate replay of each record agreed with
  the captions' counts and depths, the appendix, the line-up and one feather's diary. Nothing carried
  over from one case to the next, and the heap ended at 8 MB.
- **All 740 cases below 100,000 whose busiest routes tie,** at 390 by 664. No two of their labels overlap.
- **The appendix,** sorted both ways by every column, and after a shovel is taken.
- **The keyboard, touch and links:** Tab through the whole page, taps on the line-up and the player,
  the slider held during a replay, addresses that end in `#witnesses`, and the least and greatest seeds.
- **138 windows,** from 320 to 1,400 wide. Outside the stage, no text runs off the side of its box or
  the screen. I also tried both high-contrast themes, and printing, which keeps the reader's place.
- **Cases 0 to 99,999 in a native build,** for two gaps that README.md names. Somebody throws in every
  round. The longest search for a night is case 45591's 895 tries, and that page opens in half a second.
- **Not tried:** another browser, a real phone or a screen reader. High contrast was Chromium's emulation.

### Bugs, worst first

1. **In a light high-contrast theme, the piles' figures and the "9 ft" line can't be seen.**
   - Input: Emulate `forced-colors: active` with a light scheme, open `/` at 780 by 500, and scroll to
     "A modest fall". Then go on to the appeal's chart.
   - Right: Each pile's count can be read, and the chart shows the "9 ft" line that the ticket asks for.
   - Seen: The counts are black with a near-black outline, so each is a blot or is lost in the skyline.
     The line, its label and the scale's "286" are near-white on white. In a dark theme the counts are clear.
2. **In an upright window, the skip link can take the focus while it's hidden under the stage.**
   - Input: Open `/` at 320 by 568 or 375 by 553, and press Tab once. Or at 960 by 1000, press Tab
     twice and then Shift+Tab.
   - Right: "or skip to the feathers" is in sight, since a keyboard user has to see what Enter will do.
   - Seen: The page scrolls the link behind the street, and nothing on the screen shows the focus. At
     320 by 568 the link is 273 px down, the stage covers the top 329, and the opening has given way
     to "One shake". Enter still follows the link.

### For the owner to decide

1. **High contrast takes the line-up's colours away,** in either theme. Its legend still says that each
   feather "has the colour of the roof it fell on". A picked feather's diary does name that roof.
