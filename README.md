# The Blizzard Inquiry

The town reports nine feet of snow, and Mother Holle says that she shook her quilt once. This
scrolling data story, in HTML and SVG, shows how both are true: seven neon shops spent the night
shovelling the same few hundred feathers onto each other, and wrote down every arrival.

Scrolling plays the night, the audit and the sentence, and scrolling back unthrows it all. At the
end you can pick any feather, by pointer or arrow keys, to replay its night and read its diary. Then
you can hear the appeal, where you confiscate any of the shovels and see the same night without
them. Each case number invents a new street.

The page is written in Stet, whose pages are experimental. It has only been tried in Chromium.

## Running it

You need Stet, and Node 22.15 or later. Run this command in the project's top folder:

    stet run --watch

Then open <http://127.0.0.1:8080/?case=42&without=baker,pawnshop>.

1. The page opens on case 42, where the town reports nine feet of snow on Eiderdown Row.
2. Scroll to "The weather map". The sum above the street says that **303** real feathers (7 in) and
   **4,039** counted again (8 ft 5 in) make an official total of **4,342** (9 ft).
3. Scroll on to the verdict. It was the baker, who caused **706** recounts.
4. Scroll on to "Confiscate the shovels", where the address has taken the baker's shovel and the
   pawnshop's sign. The official total there is **2,301** (4 ft 9 in), and **2,041** entries are
   saved (4 ft 3 in).

These commands check the page and ship it. Most of the tests of the page need Chromium.

    stet prove          # proves the claims
    stet test           # runs the tests, which takes several minutes
    stet test --scripts # also looks at the built page, in high contrast too
    stet release        # writes the site to site/dist

## The rules, and what is proved

A night's *record* lists the roof that each feather fell on, and then every shovelful. Shovelfuls
that fly together make a *round*. A shop's *ledger* counts every feather that lands on it, and the
*official total* adds up the ledgers. A feather's *trail* lists the roofs that it landed on, and each
landing after its first is a *recount*.

The proofs cover the figures that are worked out from the record. **All that the page draws and says
with those figures is only tested,** and so is how it reads the scroll position, the controls and the
address. A rule below is proved only where it's marked so. No proof rules out a panic or a hang.

### The night

The case number is a seed, which invents the street and its feuds. No case's night may ever change.

A shovelful is 35 to 80 percent of a pile. So "the lot" that the pawnshop's sign tips back is all that
the baker and the barber sent, and usually some of its own, but not its whole roof. A night ends with
the shovelful that reaches nine feet, so the gauge may read a few inches over.

- Proved: From 260 to 350 feathers fall, and the official total is at least nine feet and less than
  ten. The rounds come in order, and no shop is in two of one round's shovelfuls. No shovelful is
  empty, or has more than its roof holds.
- Checked on every call: One feather was counted forty times, and every other fewer. No shop ties
  with the culprit. The first three shovelfuls go from the baker to the barber, the pawnshop and the
  baker, and none is smaller than the one before. A seed keeps inventing nights until one passes.
- Only tested: A seed finds such a night, and always the same one. Somebody throws in every round.
  Each feather of the baker's first shovelful is back on his roof after three rounds. Until "Blizzard
  conditions", the shops throw just as the captions' feuds say.

### The real feathers

The real number of feathers never changes. A pile's figure drops by a whole shovelful as the throw
begins, though the feathers lift off over the first quarter of the round.

- Proved: After any shovelfuls, each feather that fell lies on exactly one roof, and nothing else
  does. While shovelfuls fly, each pile is short by just what its shop threw, so the piles and the
  feathers in the air add up to the real number.
- Checked on every call: The feathers that a round throws are all on their throwers' roofs when it
  begins. The page would panic if they weren't.
- Only tested: The page draws that many feathers, on the right roofs and in the air. They're counted
  halfway through every round of case 1810.

### The ledgers and the culprit

Everything comes from one record, which fully explains the gap between the real number and the
official total. A shovelful is counted when it lands, and a caption gives the figures for the end of
its chapter. A recount is blamed on the shop that threw the feather, and not on the one that wrote it
down.

- Proved: The official total is the real feathers plus the size of every shovelful. After any round,
  each ledger holds what the record says has landed on that shop by then, so it overstates its roof
  by just what was thrown off it. The shovelfuls about to fly are just the next round's.
- Proved: Each feather's trail is its fall, and then just the shovelfuls that took it from the top of
  a pile. It ends on the roof where the feather lies. The trails visit each shop just as often as its
  ledger says.
- Proved: The culprit threw more feathers than any other shop. The list of feathers to pick from has
  each of them once, starting with the most counted.
- Only tested: The running sum, the gauge, the audit, the captions, the appendix, and a feather's
  replay and diary show those figures.

### Depths and the gauge

Forty feathers make an inch. Each figure of the sum has its depth under it, and each of the appeal's
savings has its depth beside it. "Counted again" and "Yet to land" are the difference between the
sum's other two depths. The first saving is how far the real night's depth drops with just that count
taken off its total, and the second is the rest of the drop. So one count can have two depths, an inch
apart.

In the opening, the town hall's gauge has the town's report, and the sum is out of sight. The piles on
the roofs are drawn at a larger scale than the gauge. Its badge rides on the column, and waits at the
top of the screen once the column has left it. A tick's label is left out while the badge would touch
it.

- Proved: The real feathers and the official total are each rounded down to whole inches, so the real
  feathers' depth never changes during a night. A depth is written as "7 in", "9 ft" or "8 ft 5 in".
- Proved: The sum's depths add up exactly, and so do the savings'. The depth saved is the fall in the
  official depth. Each of these is less than an inch from its count, so a count of 0 is "0 in".
- Only tested: The sum and the savings put the right depth with each count, on the way up as on the
  way down. The verdict's depth is the first saving's when only the culprit's shovel is taken. The
  gauge reads the same depth as the story's official total, until the audit takes the gauge apart.

### The weather map

The flow chart has an arc for each route from one roof to another. In the morning it becomes the
weather map, which lights and labels the busiest route. If routes tie, as in case 27, it lights and
labels them all, and its caption names them all.

A label sits over the top of its route. If a pile or another label is in the way, it slides aside or
rises a little. It takes the room that it needs on a phone, so its place is the same in any window.

- Proved: The routes are just those that were used. Each is listed once, with its own shovelfuls and
  feathers. The busiest is the one that carried the most feathers, or all that tie for it.
- Proved: Each lit route has one label, and the room that's set aside for it is clear of the room for
  the piles, their counts and the other routes' labels.
- Only tested: The arcs show those routes, and the words and the piles keep inside their room. A label
  is inside the picture, by its route and clear of the gauge's ticks. That's measured on the most
  crowded maps of cases 0 to 99,999.

### The appeal

The retrial replays the same record without the confiscated shovels. Its chart runs from the shake to
the real night's last shovelful, and from 0 to 5,000. It joins the totals after each round with
straight lines. A line across it at 4,320, labelled "9 ft", shows where the emergency was declared.

- Proved: A shop without a shovel throws nothing. Every other shovelful keeps its time, target and
  size, or is all that its roof holds if that's less. From a bare roof there's none. The piles,
  ledgers and trails are just what those shovelfuls make them.
- Proved: Taking more shovels never raises the official total, after any round of the night. One
  feather can still be counted more often than before.
- Proved: A retrial has all the real feathers and no others, and its total is those plus its
  shovelfuls. With no shovel taken, it's the real night.
- Proved: The two savings add up to the fall in the official total. The first is what the confiscated
  shovels really threw. The second, what the others ran short of, is never negative.
- Proved: The verdict is upheld unless taking some other shovel alone saves more than taking the
  culprit's. Each shovel's saving is what a retrial without just that shovel saves. An unsafe verdict
  lists every shop whose shovel saves the most, once each, and no other.
- Only tested: The appeal's street, sum, savings, chart and ruling show those figures, and so do the
  notes beside the shovels. The chart's scales and its "9 ft" line stay put. The rest of the page
  still tells the real night.

### The address

The address holds the case and the confiscated shovels, as in `/?case=1810&without=baker,fishmonger`.
All of this is only tested.

- A case number that can't be read gives case 1810.
- The shovels are written in street order. They're read in any order, ignoring repeats and names that
  aren't in the street.
- A change of shovels adds no step for Back, and leaves the reader, the focus and the picked feather
  alone. Another case starts with none taken.
- `/index.html` is the same page as `/`. A reader who came by that path stays at it, since a host may
  have nothing at `/`.

### Scrolling

All of this is only tested.

- Scrolling backward unthrows every shovelful. Figures and shapes are the same on the way up as on the
  way down, and after a reload.
- Dawn comes with the next morning and stays for the inquiry. Scrolling back brings back the night.
- The story keeps its pace at a phone's and a tablet's sizes, and follows a finger.
- A reader who turns a phone, zooms or resizes the window stays at the same moment of the story, or
  as far through the same section after it.

### Small windows

None of this is proved. The tests measure it in windows of many sizes.

- In a small window the captions and the sum shrink, so that the sum and the street stay in sight.
  The end of a caption that's still too tall shows as the reader scrolls on.
- On a phone, either way up, one line under the street says what the figures under the doors are.
- On a phone 320 wide, or one on its side, the sum and the savings fit at the usual size of type. None
  of their depths wraps or touches another figure, and the story's sum is clear of Mother Holle and
  the gauge's badge.
- On a phone, the retrial's sum stays at the top of the screen while the reader is in the appeal. All
  seven shovels fit below it, in a window at least 320 high.

### High contrast, the keyboard and motion

In a high-contrast theme the pictures, the chart and the line-up of feathers keep their own colours,
on a plain night sky with no dawn. What a chapter dims is dimmed less, and the audit hides the piles
and arcs. With reduced motion, the drizzle stops and a picked feather doesn't play by itself.

- Only tested: In a light or a dark high-contrast theme, the pictures' and the chart's words have a
  contrast of 4.5 or more, and their lines 3. The line-up has its seven colours, and shows which
  feather is picked. That's measured for case 1810, in Chromium's emulation of those themes.
- Only tested: Whatever Tab or Shift+Tab reaches is in the window, with nothing on top of it. The
  diary and the appendix's table fill a window that they're too tall for.

## Limits

These five are meant to stay as they are.

- From the audit on, the gauge reads what's left in it, and the official total keeps its own depth.
- Shovels may scroll under the appeal's sum, and the seven needn't fit at once in a window under
  320 high.
- A caption's depth may wrap.
- Back may miss the reader's place after the window's height has changed.
- With type over 20 px on a phone 320 wide, the savings and the shovels' names may not fit.

## The code

The program is in [site/src](site/src), and `app.stet` is the place to start. Each name in the tables
below is a `.stet` file there. A `.tests` file of the same name has its tests, and a `.css` file has
the styles of its views.

These files work out the night. They have no vars or views, and they hold most of the claims.

| File | What it does |
|-|-|
| `record` | It defines a night's record, and the spec functions that the claims are written with. |
| `cast`, `feuds`, `night` | They list the trades, decide who throws at whom, and invent a night from a seed. |
| `books` | It replays a record into piles, ledgers and trails. |
| `findings` | It finds the culprit, the most counted feather, the routes and the running totals. |
| `retrial`, `ruling` | They replay the night without some shovels, and decide the appeal. |
| `depth`, `sums` | They turn feathers into inches, and give the sum and the savings their depths. |

These decide what is said and where it goes. They have no vars or views either.

| File | What it does |
|-|-|
| `script` | It lists the chapters, and the part of the night that each one plays. |
| `captions`, `diary`, `judgment` | They word the chapters, a feather's night and the ruling. |
| `words` | It spells out numbers and times. |
| `choice` | It reads and writes the shovels in the address. |
| `layout` | It holds the measurements that the pictures share. |
| `labels`, `flight` | They place the weather map's labels, and each feather. |

These draw the page.

| File | What it does |
|-|-|
| `app` | It reads the address, and puts the sections in order. |
| `story`, `bookmark` | They follow the scroll, and keep the reader's place when the window changes. |
| `stage` | It puts together the picture that stays on the screen as the story scrolls. |
| `holle`, `sentence` | They draw Mother Holle, and the culprit's pitch and feathers. |
| `gauge` | It draws the town hall's gauge, and takes it apart in the audit. |
| `weather_map` | It lights and labels the busiest of the story's arcs. |
| `tracer`, `lineup`, `trace` | They let the reader pick a feather, and replay its night. |
| `appeal`, `aftermath`, `timeline` | They draw the appeal, with its street and its chart. |
| `appendix` | It shows the ledgers as a table. |
| `street` | It draws the skyline, the shops and the town hall for all three pictures. |
| `ledger_street`, `keepers` | They add the ledgers and the shopkeepers, for the story and the appeal. |
| `snow`, `arcs` | They draw the feathers and their piles, and the routes. |
| `tally`, `amount` | They draw the sum, and one count with its depth. |
| `highlight` | It marks the highlighted words of a caption or the ruling, and draws them. |

The rest of the project supports those files.

| File | What it does |
|-|-|
| `site/src/reader.tests` | It has the helpers that the page's tests share. |
| `site/src/focus.tests` | It tests that the keyboard's focus is always in sight. |
| `site/style.css` | It has the colours, and the styles that several views share. |
| `site/index.html`, `site/public/drizzle.svg` | They are the page's shell, and the drizzle's picture. |
| `test/high_contrast.mjs`, `test/audit.mjs` | They measure the built page's contrast, and how faint the audit makes things. |
| `test/chromium.mjs` | It drives the browser for those two scripts. |
| `proofs/` | It keeps the proofs that took `stet prove` a long search. |
| `package.stet`, `.ci/run` | They say what the page may connect to, and what a change has to pass. |
| `SPEC.md`, `TICKET.md` | They are the owner's brief, and the latest request for a change. |
| `AGENTS.md`, `CLAUDE.md` | They tell a coding agent how to work here. |

The page uses Stet's look, icons, tooltips and extra/data_table. It leaves widgets/combobox, since a
reader picks a feather by sight and has no name to type, and its MultiSelect would hide the shovels
and their figures in a list. It leaves extra/zoomable, since dragging the picture has to scroll the
story. The appeal's chart is drawn by hand, since this copy of Stet has no part for charts.
