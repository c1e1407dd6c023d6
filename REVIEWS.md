# Reviews

## 2027-01-08, at e990ad3

I found no wrong figure, panic or hang. There are two small bugs, and both are figures that can't be
read.

### What I tried

- **Cases 0 to 99,999,** with their captions and rulings, in a native build of the rules. A separate
  model agreed on every total, culprit, most counted feather and verdict, ties included.
- **Twelve extreme or tied cases,** on the built page in Chromium. For all 128 choices of shovels,
  the sum, savings, depths, piles, ledgers and chart matched the model. At 74 places in the story the
  sum added up, and the stage was the same going up as going down. In two, I picked every feather.
- **The controls:** picking during a replay, the slider, arrow keys, reduced motion, 300 quick ticks,
  the skip link twice, reload, Back and Forward, a dragged window, and 24 odd addresses.
- **29 windows,** from 320 by 256 to 3840 by 2160. The story's sum covered nothing in any of them.
- **Not tried:** another browser, a real phone or a screen reader.

### Bugs, worst first

1. **A tall pile hides the busiest route's figure.**
   - Input: Open `/?case=59638` at 390 by 664, and scroll to "The weather map".
   - Right: The lit route's label reads "623 feathers", as the caption says. It's the map's only label.
   - Seen: The tailor's pile and its "196" cover the 623, and only "feathers" can be read. At 1280 by
     800 they cover part of the number. Cases 20466 and 1125 show "607 feath" and "720 feath" on the
     phone. It's rare: I estimate a few dozen of the 100,000 cases.
2. **With large type, a narrow phone cuts off a saving's depth.**
   - Input: Set the browser's font size to 24 px, open `/?case=1918&without=barber` at 320 by 568,
     and scroll to the savings.
   - Right: The first depth reads "1 ft 5 in". README.md says that the savings fit a phone.
   - Seen: It reads "1 ft 5". It runs 17 px off the screen, which doesn't scroll sideways. Some
     shovels' names also spill out of their boxes. The savings fit at 20 px, or at 360 wide.

### For the owner to decide

README.md names the first three gaps. I tried each.

1. **Back can lose the reader's place.** At 844 by 390, go to the end of case 1810, open another
   case, turn the phone upright and go Back. The reader lands in the middle of "Blizzard conditions",
   and not at the end. Leaving the site, resizing and coming Back misses the place too.
2. **From the audit on, the official total's depth isn't the gauge's,** though the ticket says that it
   must be. In case 1810 the sum says "9 ft" beside a gauge of "7 in". That looks like the audit's point.
3. **The appeal's sum covers shovels** as they scroll under it on a phone, though the ticket says that
   it covers none. README.md says that all seven fit below it. They do at 568 by 320, but not at
   480 by 268.
4. **A caption's depth can wrap.** At 320 by 454, case 1810's verdict breaks "1 ft 4 in" over two
   lines. "No depth wraps" may be meant only of the sum and the savings.
5. **`/index.html` shows "There's nothing at this address."** That matters if a host links to it.
