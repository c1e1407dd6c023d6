# The Blizzard Inquiry

The town reports nine feet of snow, and Mother Holle says that she shook her quilt once. This
scrolling data story, in HTML and SVG, shows how both are true: seven neon shops spent the night
shovelling the same few hundred feathers onto each other, and wrote down every arrival.

- **Scroll** to play the night, the audit and the sentence. Scroll back to unthrow it all.
- **Pick any feather** at the end, by pointer or arrow keys, to replay its night and read its diary.
- **Hear the appeal:** confiscate any of the shovels, and see the same night without them.
- **Open another case** for a new street. The seed and the confiscated shovels are in the address,
  as in `/?case=1810&without=baker,fishmonger`. `/index.html` is the same page as `/`.

It's written in Stet, whose pages are experimental. It has only been tried in Chromium.

    stet run --watch    # serves it, and needs Node 22.15 or later
    stet test           # most page tests need Chromium
    stet test --scripts # also looks at the built page in high contrast
    stet prove
    stet release        # writes the site to site/dist

## The rules that it keeps

A night's *record* lists the roof that each feather fell on, and then every shovelful. Shovelfuls
that fly together make a *round*. A shop's *ledger* counts every feather that lands on it, and the
*official total* adds up the ledgers. A feather's *trail* lists the roofs that it landed on.

The proofs cover the figures that are worked out from the record. **All that the page draws and says
with those figures is only tested,** and so is how it reads the scroll position, the controls and the
address. No proof rules out a panic or a hang.

**The real number of feathers never changes.**
- Proved: After any shovelfuls, each feather that fell lies on exactly one roof, and nothing else
  does. While shovelfuls fly, each pile is short by just what its shop threw, so the piles and the
  feathers in the air add up to the real number.
- Checked on every call: The feathers that a round throws are all on their throwers' roofs when it
  begins. The page would panic if they weren't, and no test has seen that happen.
- Only tested: The page draws that many feathers, on the right roofs and in the air. They're counted
  halfway through every round of case 1810.

**The gap between the real number and the official total is fully explained.**
- Proved: The official total is the real feathers plus the size of every shovelful. Each ledger
  overstates its roof by just what was thrown off it. The feathers' trails visit each shop just as
  often as its ledger says, and each ends on the roof where its feather lies.
- Only tested: The running sum, the gauge, the audit and the appendix show those figures.

**Everything comes from one record.**
- Proved: After any round, each ledger holds what the record says has landed on that shop by then.
  Each feather's trail is its fall, and then just the shovelfuls that took it from the top of a pile.
  The shovelfuls about to fly are just the next round's.
- Proved: The flow chart's routes, from one roof to another, are just those that were used. Each is
  listed once, with its own shovelfuls and feathers. The busiest is the one that carried the most
  feathers, or all that tie for it.
- Proved: The culprit threw more feathers than any other shop. The list of feathers to pick from has
  each of them once, starting with the most counted.
- Only tested: The arcs, each caption's figures, and a feather's replay and diary.

**Scrolling backward unthrows every shovelful.**
- Only tested: Figures and shapes are the same on the way up as on the way down, and after a reload.
  The story keeps its pace at a phone's and a tablet's sizes, and follows a finger. A resize keeps
  the reader's place.

**A seed invents the street and its feuds.**
- Proved: From 260 to 350 feathers fall, and the official total is at least nine feet and less than
  ten. The rounds come in order, and no shop is in two of one round's shovelfuls. No shovelful is
  empty, or has more than its roof holds.
- Checked on every call: One feather was counted forty times, and every other fewer. No shop ties
  with the culprit. The first three shovelfuls go from the baker to the barber, the pawnshop and the
  baker, and none is smaller than the one before. A seed keeps inventing nights until one passes.
- Only tested: A seed finds such a night, and always the same one. Somebody throws in every round.
  Each feather of the baker's first shovelful is back on his roof after three rounds. Until "Blizzard
  conditions", the shops throw just as the captions' feuds say.

**The appeal's retrial replays the same record, without the confiscated shovels.**
- Proved: A shop without a shovel throws nothing. Every other shovelful keeps its time, target and
  size, or is all that its roof holds if that's less. From a bare roof there's none. The piles,
  ledgers and trails are just what those shovelfuls make them.
- Proved: Taking more shovels never raises the official total, after any round of the night. One
  feather can still be counted more often than before.
- Proved: A retrial has all the real feathers and no others, and its total is those plus its
  shovelfuls. With no shovel taken, it's the real night.
- Proved: The two savings add up to the fall in the official total. The first is what the confiscated
  shovels really threw. The second, what the others ran short of, is never negative.
- Only tested: The appeal's street, sum, savings and chart show those figures, and the chart's scales
  stay put. The address holds the choice. The rest of the page still tells the real night.

**The verdict is upheld unless taking some other shovel alone saves more than taking the culprit's.**
- Proved: That rule, and that each shovel's saving is what a retrial without just that shovel saves.
  An unsafe verdict lists every shop whose shovel saves the most, once each, and no other.
- Only tested: The ruling's words, and the figures beside the shovels.

**The depths add up, at forty feathers to the inch.**
- Proved: The real feathers and the official total are each rounded down to whole inches, so the real
  feathers' depth never changes during a night. A depth is written as "7 in", "9 ft" or "8 ft 5 in".
- Proved: The sum's depths add up exactly, and so do the savings'. The depth saved is the fall in the
  official depth. Each of these is less than an inch from its count, so a count of 0 is "0 in".
- Only tested: The sum and the savings put the right depth with each count, on the way up as on the
  way down. They fit a phone at the usual size of type. The verdict's depth is the first saving's
  when only the culprit's shovel is taken. Until the audit, the gauge reads the same depth as the
  official total. The chart's "9 ft" line is at 4,320 feathers.

**What the page shows can be seen.**
- Proved: On the weather map each lit route has one label, and the room that's set aside for it is
  clear of the room for the piles, their counts and the other routes' labels.
- Only tested: The words and the piles keep inside that room. A label is inside the picture, by its
  route and clear of the gauge's ticks. That's measured on the most crowded maps of cases 0 to 99,999.
- Only tested: In a light or a dark high-contrast theme, the pictures' and the chart's words have a
  contrast of 4.5 or more, and their lines 3. The line-up has its seven colours, and shows which
  feather is picked. That's measured for case 1810, in Chromium's emulation of those themes.
- Only tested: Whatever Tab or Shift+Tab reaches is in the window, with nothing on top of it. The
  diary and the appendix's table fill a window that they're too tall for.

## Decisions

- Forty feathers make an inch, and depths are rounded down. A night ends with the shovelful that
  reaches nine feet, so the gauge may read a few inches over.
- A shovelful is 35 to 80 percent of a pile. So "the lot" that the pawnshop's sign tips back is all
  that the baker and the barber sent, and usually some of its own, but not its whole roof.
- The owner has settled both of those, and no case's night may change again.
- Each figure of the sum has its depth under it, and each of the appeal's savings has its depth
  beside it. "Counted again" and "Yet to land" are the difference between the sum's other two depths.
  The first saving is how far the real night's depth drops with just that count taken off its total,
  and the second is the rest of the drop. So one count can have two depths, an inch apart.
- The depth under the story's official total is the one on the gauge, until the audit takes the
  gauge apart. In the opening, the gauge has the town's report, and the sum is out of sight.
- A recount is blamed on the shop that threw the feather, and not on the one that wrote it down.
- A shovelful is counted when it lands. A caption gives the figures for the end of its chapter.
- A pile's figure drops by a whole shovelful as the throw begins, though the feathers lift off over
  the first quarter of the round.
- A reader who turns a phone, zooms or resizes the window stays at the same moment of the story, or
  as far through the same section after it.
- In a small window the captions and the sum shrink, so that the sum and the street stay in sight.
  The end of a caption that's still too tall shows as the reader scrolls on.
- If routes tie for the busiest, as in case 27, the weather map lights and labels them all, and its
  caption names them all.
- A label sits over the top of its route. If a pile or another label is in the way, it slides aside
  or rises a little. It takes the room that it needs on a phone, so its place is the same in any window.
- The piles on the roofs are drawn at a larger scale than the town hall's gauge.
- The gauge's badge rides on the column, and waits at the top of the screen once the column has left
  it. A tick's label is left out while the badge would touch it.
- Dawn comes with the next morning and stays for the inquiry. Scrolling back brings back the night.
- On a phone, either way up, one line under the street says what the figures under the doors are.
- The address names the confiscated shovels in street order. It's read in any order, ignoring repeats
  and names that aren't in the street. A change of choice adds no step for Back, and leaves the
  reader, the focus and the picked feather alone. Another case starts with none taken.
  A reader who came by `/index.html` stays at that path, since a host may have nothing at `/`.
- The appeal's chart runs from the shake to the real night's last shovelful, and from 0 to 5,000. It
  joins the totals after each round with straight lines. A line across it at 4,320, labelled "9 ft",
  shows where the emergency was declared.
- On a phone, the retrial's sum stays at the top of the screen while the reader is in the appeal.
  All seven shovels fit below it, in a window at least 320 high.
- On a phone 320 wide, or one on its side, no depth of the sum or the savings wraps or touches another
  figure, and the story's sum is clear of Mother Holle and the gauge's badge.
- A case number that can't be read gives case 1810.
- In a high-contrast theme the pictures, the chart and the line-up keep their own colours, on a plain
  night sky with no dawn. What a chapter dims is dimmed less, and the audit hides the piles and arcs.
- With reduced motion, the drizzle stops and a picked feather doesn't play by itself.

## Limits

The owner has settled these, and they stay as they are.

- From the audit on, the gauge reads what's left in it, and the official total keeps its own depth.
- Shovels may scroll under the appeal's sum, and the seven needn't fit at once in a window under
  320 high.
- A caption's depth may wrap.
- Back may miss the reader's place after the window's height has changed.
- With type over 20 px on a phone 320 wide, the savings and the shovels' names may not fit.

## The code, in site/src

- **The night:** `record`, `books`, `findings`, `cast`, `feuds` and `night`. The appeal's rules are
  in `retrial` and `ruling`, and `sums` gives the figures their depths.
- **The telling:** `script`, `captions`, `diary`, `judgment`, `choice`, `depth`, `words`, `layout`,
  `labels` and `flight`. Like the files above, these have no vars or views.
- **The views:** `story` follows the scroll, `bookmark` keeps the reader's place, and `stage` draws
  the story's parts. Then come `tracer`, `appeal` with its `aftermath` and `timeline`, and `appendix`.

It uses Stet's look, icons, tooltips and extra/data_table. It leaves widgets/combobox, since a
reader picks a feather by sight and has no name to type, and its MultiSelect would hide the shovels
and their figures in a list. It leaves extra/zoomable, since dragging the picture has to scroll the
story. The appeal's chart is drawn by hand, since this copy of Stet has no part for charts.
