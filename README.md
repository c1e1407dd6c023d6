# The Blizzard Inquiry

The town reports nine feet of snow, and Mother Holle says that she shook her quilt once. This
scrolling data story, in HTML and SVG, shows how both are true: seven neon shops spent the night
shovelling the same few hundred feathers onto each other, and wrote down every arrival.

- **Scroll** to play the night, the audit and the sentence. Scroll back to unthrow it all.
- **Pick any feather** at the end, by pointer or arrow keys, to replay its night and read its diary.
- **Open another case** for a new street. The seed is in the address, as in `/?case=1810`.

It's written in Stet, whose pages are experimental. It has only been tried in Chromium.

    stet run --watch    # serves it, and needs Node 22.15 or later
    stet test           # most page tests need Chromium
    stet prove
    stet release        # writes the site to site/dist

## The rules that it keeps

The proofs are about the bookkeeping, and say nothing of a call that panics or never ends. What the
page draws and says from those books is only tested.

| Rule | Proved | Only tested |
|-|-|-|
| The real number of feathers never changes. | After any shovelfuls, each feather that fell lies on exactly one roof, and nothing else does. | The page draws that many, on the right roofs. |
| The gap is fully explained. | The official total is the real feathers plus the size of every shovelful. Each ledger overstates its roof by just what was thrown off it. The feathers' own counts add up to the official total. | The running sum, the gauge, the audit and the appendix show those figures. |
| Everything comes from one record. | Each ledger holds what the record says fell on that shop or was thrown at it. The flow chart's routes add up to all that was thrown. The culprit threw more feathers than any other shop. | Each route's own load, each caption's figures, and that a feather's trail follows the record's throws. |
| Scrolling backward unthrows every shovelful. | Nothing. The stage is worked out afresh from the scroll position. | Figures and shapes are the same on the way up as on the way down. |
| A seed invents the street and its feuds. | Nothing. | A seed always gives the same night. That opens with the baker, the barber and the pawnshop, reaches nine feet, and never throws more than a roof has. |

That one feather alone was counted forty times is checked on every call: a seed draws nights until
it has such a one. That the search ends is only tested.

## Decisions

- Forty feathers make an inch, and depths are rounded down. A night ends with the shovelful that
  reaches nine feet, so the gauge may read a few inches over.
- A recount is blamed on the shop that threw the feather, and not on the one that wrote it down.
- A shovelful is counted when it lands. A caption gives the figures for the end of its chapter.
- If routes tie for the busiest, as in case 27, the weather map lights and labels them all, and its
  caption names them all.
- The piles on the roofs are drawn at a larger scale than the town hall's gauge.
- A case number that can't be read gives case 1810.
- With reduced motion, the drizzle stops and a picked feather doesn't play by itself.

## The code, in site/src

- **The night:** `record`, `books`, `findings`, `cast`, `feuds` and `night`.
- **The telling:** `script`, `captions`, `diary`, `depth`, `words`, `layout` and `flight`. Like the
  files above, these have no vars or views.
- **The views:** `story` follows the scroll, and `stage` draws its parts. Then come `tracer` and
  `appendix`.

It uses Stet's look, icons, tooltips and extra/data_table. It leaves widgets/combobox, since a
reader picks a feather by sight and has no name to type, and extra/zoomable, since dragging the
picture has to scroll the story.
