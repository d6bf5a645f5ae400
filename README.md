# Back a Bit, Dragon

The smudged photograph on the front of *The Nether Wallow Bugle* is a chart of 200 attempts to back
a forty-person carnival dragon between two vans. Each row is an attempt, each dot is a carrier, and
the fatter the dot, the harder they were squashed.

- **Point at a dot** for that carrier's quote, or tap it, or use the arrow keys on the chart.
- **Click a row,** or press Enter, and it peels off the page and replays from above. You can pause
  it and wind it back. On a touch screen, the quote has a button for this.
- **Sort the rows** by gap length, speed or who was shouting.
- **Name the dawdler** who always passes “Stop!” on late. A wrong name gets a printed apology. The
  right one gets you next year's paper, which is a new puzzle.

Everybody starts with the same paper, and nothing is saved.

    stet run --watch    # serves the page
    stet prove          # proves the claims
    stet test           # runs the tests, which need Node 22.15 or later, and Chromium

It's written in Stet, whose pages are experimental. It has only been tried in Chromium.

## How the dragon works

The crew sets off 80 cm apart. The shout goes to the tail, and each carrier stops on hearing it and
tells the next after a delay. A carrier's *squash* is how far the next one tried to walk into their
space. Beyond 50 cm they're *flattened*, and the rest is passed on as a pile-up. A *streak* starts
at a flattened dot that's fatter than the one on its left.

The brief leaves some things open, and these were decided here. A column is a place in the dragon,
and each of the five shouters lines the crew up differently, which is why only one order exposes the
dawdler. Other carriers are late now and then, as false trails. A marching band slows the message
and sets the pace, which gives the other pictures their shapes.

## The rules, and how they're checked

**The dragon never comes apart.** It's proved that at every moment of any attempt there are forty
carriers, in order, 30 to 80 cm apart along the kerb, and that none goes through the rear van. Once
they've buckled sideways, neighbours are still never more than the 115 cm of cloth apart. Drawing the
cloth between them, and missing the front van, are only tested.

**Dots, quotes and replays come from the same attempt.** All three are worked out from one `Attempt`.
It's proved that the replay's pose puts each carrier where the simulation has them along the kerb, to
the centimetre, that the room between two carriers shrinks by just the squash until it's down to
30 cm, and that the simulation ends on the row's squashes. That the page draws those numbers, and
that the quotes have the right causes, names, figures and fruit, is only tested.

**The dawdler can be found from the chart alone.** It's proved that in any year one carrier is late
in all 200 attempts, and that they and nobody else start a streak in every row. The coupon is judged
by that rule, from the rows' squashes and bibs, and is never told the answer. That it also shows to
the eye, as a solid stripe under the same bib for all five shouters, is only tested: for thirty years
from the dots' sizes, and for two from the page's own SVG.

**Sorting loses nothing.** It's proved that each order ranks every attempt once, in rising order of
its measure. That each tab has the right measure, and prints the rows in that order, is only tested.

The simulation is also tested against a plain model that walks the crew a millisecond at a time. The
peel, the camera, the fruit, the controls and the story's figures are only tested.

## The code, in site/src

| | |
|-|-|
| The rules, with no vars or views | `attempt`, `day`, `conditions`, `crew`, `inquiry`, `buckle`, `stall`, `quotes`, `orders` |
| Layout and timing, likewise | `halftone`, `film`, `camera`, `peel`, `geometry` |
| The state | `edition`, `reader` |
| The front page | `app`, `columns`, `picture`, `chart`, `axes`, `interview`, `portrait`, `coupon` |
| The replay | `replay`, `strip`, `street`, `dragon`, `scenery`, `greengrocer` |

It uses Stet's look, icons, tabs, dialog, combobox and floating panel. These parts were left:

- Tooltips need an element for each target, and a row's forty dots are one path.
- extra/zoomable takes the drags, double clicks and arrow keys that the chart needs for itself. The
  browser's own pinch zoom works.
- extra/sortable is for ordering by hand, and extra/data_table for cells of text. These rows are 4
  pixels tall.
- Shortcuts are for the whole page, and the chart's keys apply only while it has the focus.
