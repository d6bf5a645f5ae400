# Back a Bit, Dragon

The smudged photograph on the front of *The Nether Wallow Bugle* is a chart of 200 attempts to back
a forty-person carnival dragon between two vans. Each row is an attempt, each dot is a carrier, and
the fatter the dot, the harder they were squashed.

- **Point at a dot** for that carrier's quote, or tap it, or use the arrow keys on the chart. A tap on
  the quote puts it away.
- **Click a row,** or press Enter, and it peels off the page and replays from above. You can pause
  it and wind it back. On a touch screen, the quote has a button for this.
- **Sort the rows** by gap length, speed or who was shouting, or put them back in “Running order”.
- **Name the dawdler** who always passes “Stop!” on late, by their bib or the start of either name.
  “16. Pam Entwistle”, “Pam Entwistle, bib 16” and “bib 16” work too, if number and name agree.
  A wrong name gets a printed apology. The right one gets you next year's paper, and a new puzzle.
  On the coupon's buttons, a double click counts as one, as do two taps on one spot within 600 ms.
- **Chair the committee,** once the dawdler is named, and see the day as it might have been.

Everybody starts with the same paper, and nothing is saved.

    stet run --watch       # serves the page
    stet prove             # proves the claims
    stet test --scripts    # runs the tests, which need Node 22.15 or later, and Chromium

It's written in Stet, whose pages are experimental. It has only been tried in Chromium. The layout has
two limits: pinched in, a quote may need panning, and enlarged type may not fit a window 360 wide.

## How the dragon works

The crew sets off 80 cm apart. The shout goes to the tail, and each carrier stops on hearing it and
tells the next after a delay. A carrier's *squash* is how far the next one tried to walk into their
space. Beyond 50 cm they're *flattened*, and the rest is passed on as a pile-up. A *streak* starts
at a flattened dot that's fatter than the one on its left.

The brief leaves some things open, and these were decided here. A column is a place in the dragon,
and each of the five shouters lines the crew up differently, which is why only one order exposes the
dawdler. Other carriers are late now and then, as false trails. A marching band slows the message
and sets the pace, which gives the other pictures their shapes. In about one year in 300, pile-ups
line up by chance into a short stripe in the running order, where no bib is printed over it.

Not every replay reaches the fruit. Only carriers upset crates, so the head may hang over one that
stays up.

## Last year's dawdler

From 1975, the story names last year's dawdler, who has promised the Vicar to do better. For that one
year, they take exactly 1.5 seconds in every attempt that the Vicar isn't shouting. To the quotes, the
coupon and the committee they're an ordinary latecomer. If they're this year's dawdler too, the story
still names them, and the day is left as it was dealt.

Nothing else about the day changes, unless the relapse would spoil the puzzle:

- Standing tailward of the dawdler, they can bury the edge of the dawdler's stripe. The edge is *clear*
  if the dot on the dawdler's left is unflattened in at least 25 of the block's 40 rows. Where the
  relapse would spoil that, they change places with the nearest carrier toward the tail whose place
  leaves it clear, or if there's none, with the carrier just headward of the dawdler. That's in just
  that shouter's line-up, and the delays stay with the places. It happens in about two years in five,
  from 1980.
- If they happened to be late in all forty of the Vicar's attempts too, there would be two dawdlers.
  So they'd be prompt in the first of those. No year is known to need this.

## How the committee works

Once that year's dawdler is named, there are six motions and a fund of £10. Tick a motion to carry
it, and untick it for your money back. One that you can't afford says how much you're short. Each
year, every motion takes the price that the one below it had, and the last takes the first's.

| Motion | 1974's price | In every attempt |
|-|-|-|
| Dawdler to the front | £2 | The dawdler takes the front place, and those who were ahead move one place tailward. Each keeps their own delay. |
| Elocution lessons | £6 | The dawdler's delay is 80 ms. |
| Strong tea | £5 | Every other latecomer's delay is 80 ms. |
| Band to the pub | £4 | Nobody who was prompt takes over 80 ms. |
| Speed limit | £3 | Any speed over 0.90 m/s becomes that. |
| Move the vans | £3 | The gap grows by 2 m, to 36 m at most. |

Ticking or unticking shows the *rerun:* the same 200 attempts under the carried motions, in the order
that you chose. Its caption is “Artist's impression.” and those motions, and its quotes and replays
say “Attempt 27, rerun”. While any motion is carried, a switch offers “As it was” and “As it might
have been”. The replay has the same switch, which there starts the other film from its beginning.
Everything in the chart and the replay follows the picture that's shown. The headline, the story and
“Stop press” always tell of the real day.

The minutes give the money left, and the rerun's flattenings and dents against the real day's,
whichever picture is shown. You have a rosette while no affordable choice would flatten fewer. Next
year's paper starts on its real day, with no committee, and then a fresh £10.

At a desk, the committee takes the story's column beside the chart, and the story moves to the foot of
the page. In a narrower window, it comes after “Stop press”.

## The rules, and how they're checked

Two limits apply to all the rules below.

- The proofs are about the numbers that the page is given. That it draws them is only tested, by
  reading its SVG back.
- A proof says nothing of code that *panics,* or stops with an error. Working out any attempt's quotes,
  dragon, upset crates, commentary and damage is proved never to panic. The rest is only tested for
  that: *dealing* a day's attempts at random from its year, the committee's sums, the chart's layout,
  the camera and the views. So “any year” means any year whose paper gets printed.

**The dragon never comes apart.**

- *Proved,* for every moment of any attempt: there are forty carriers, in order, 30 to 80 cm apart
  along the kerb, and none goes through the rear van. Once they've buckled sideways, neighbours are
  still never more than the 115 cm of cloth apart. The head and the tail are on the end carriers and
  turn with them, but never backward, and the tail is no longer than the room behind it.
- *Only tested:* drawing the cloth, the head and the tail in those places.

**It parks between the vans.**

- *Proved:* the nose, 1.9 m ahead of the front carrier, ends up behind the front van. Until it's
  within a centimetre of clearing that van, nobody in the front half is squashed. The flame ends up
  behind it too if nobody reacts in under 55 ms, and on any day nobody does.
- *Only tested:* that the carriers and the head swing wide enough to miss the front van, on real days
  and on generated attempts. So does the flame, given those 55 ms.

**A touch isn't a dent.** The rear van is “Dented” once the 2 m tail is down to 90 cm. Otherwise it's
“Tickled” if the tail ends with less than 2 m of room, and else “Spared”, which no real day's gaps
allow. The story and the minutes count only the dents.

- *Proved:* the report says “Spared” just when the replay's tail ends at its full length, “Dented”
  just when the van stopped it, and “Tickled” in between.
- *Only tested:* that the full length is 2 m, and that the real 1974 spares none.

**Dots, quotes and replays come from the same attempt.** All three are worked out from one `Attempt`.

- *Proved of the replay:* it puts each carrier where the simulation has them along the kerb, to the
  centimetre. The room between two carriers shrinks by just the squash until it's down to 30 cm. The
  film starts before the shout or the crash, and ends on the row's squashes.
- *Proved of the quotes' facts:* the late are given excuses, and nobody else is. Of the rest, whoever
  walks into the van or a pile-up complains of a crash, and only those whom the band held up blame
  it. A pile-up is traced to a late carrier, or the van, with everybody in between flattened. The
  crate that a carrier ends up in is one that the replay upsets, and no crate goes over without
  somebody in it.
- *Only tested:* turning those facts into words, and that next year's paper has its own quotes,
  replays, sorting and figures. The fruit is checked in every quote of two years.
- *Only tested:* that pointing picks the right dot. The centre and rim of all 8,000 are tried in each
  order. In the browser, a mouse tries every row and column, and a finger tries forty dots. Where
  dots overlap, or on bare paper, the nearest wins.

**The dawdler can be found from the chart alone.**

- *Proved,* for any year: the attempts are numbered 1 to 200, and each has every bib once. One
  carrier is late in all of them. They and nobody else start a streak in every row, and their dot is
  always fat enough to print solid. Each shouter has a block, and the bibs that head it are those of
  all that shouter's attempts.
- *Proved of the coupon's rule,* which reads the rows' squashes and bibs and is never told the answer:
  it accepts the dawdler alone.
- *Checked on every call,* before a paper is printed: the dawdler alone starts a solid stripe in all
  five blocks, and each of those has a clear edge. Starting one means that all of their dots are solid,
  and at least one in the column to their left isn't. A day that failed would be dealt again, with the
  same dawdler. The page would panic after ten deals, or if the day failed after the relapse.
- *Only tested:* that the first thousand years pass the check the first time. The earliest that doesn't
  is the year 724,749. Also that a solid dot is drawn with a radius of at least 4.5, and that each line
  of bibs is printed over its own rows.

**Last year's dawdler only behaves for the Vicar.**

- *Proved,* for any paper from 1975: they're late in every real attempt that the Vicar isn't shouting,
  and take exactly 1.5 seconds unless they're this year's dawdler too. The carrier who's picked for the
  story is the one whom last year's coupon accepts, and nobody is picked in 1974.
- *Proved:* the relapse never changes who the dawdler is or where they stand, any gap, speed or
  shouter, or the delay in any place but the one that the relapser ends up in. It moves one other
  carrier at most in each line-up. The Vicar's attempts are untouched, if the relapser was prompt in
  any of them. Nothing changes in 1974, or in a year whose dawdler was also last year's.
- *Only tested:* the story's sentence, that the first thirty years have the dawdlers they always had,
  and that a line-up changes only to keep the edge clear, with the relapser standing where the rule says.

**The committee never overspends, and the rosette is fair.**

- *Proved,* for any year and any run of ticks: the carried motions cost £10 at most. A tick is refused
  just when it would overspend, and the shortfall is by how much. Unticking gives back the whole
  price. Each year, every motion takes the price of the one below it. You have the rosette just when
  no affordable choice flattens fewer.
- *Only tested:* 1974's prices, counting the flattenings and dents, and that the committee sits just
  when the dawdler is named, with that year's day and dawdler.

**A rerun differs from its real attempt only as the carried motions say.**

- *Proved:* every figure of a rerun is as the table of motions has it, and the rest are the real
  attempt's. It's worked out from the real day and the motions that are carried now, so earlier ticks
  and their order can't matter. It has every bib once, nobody in it reacts in under 55 ms, and
  attempts that shared a line-up still do. So all that's proved above of any attempt holds for a
  rerun: its dragon stays whole and parks, flame and all, and its dots, quotes and replay agree.
- *Only tested:* the switch, and that the chart, the quotes and the replay follow the picture that's
  shown, while the news doesn't. Also that a window of 1280 by 900 can be scrolled to show the
  motions, the minutes and the whole chart together.

**The bibs can be read** in any window from 360 pixels wide, with all forty columns in view. Their
type is at least 10 pixels, and none overlaps a bib or a dot. On a narrow chart they take turns
between two lines, each with a leader down to its column, and the chart grows taller. The readings,
the shouters' names and the words along the top get the same 10 pixels, and overlap nothing. On a
narrow chart, a reading takes two lines.

- *Proved:* the size of type that's chosen is 10 pixels or more, on any chart from 312 pixels wide.
- *Only tested,* at 32 widths: that they're drawn at that size, over their columns, with no overlaps.
  The other words are tried at 15 widths, in each order.

**The chart can be read in a high-contrast theme,** dark or light. Every dot and word of the chart and
its key has a contrast of at least 4.5 to 1. They take the theme's own ink, but the bibs, the accused's
dots and the lit row stay red, which is paler on a dark theme.

- *Only tested,* by test/contrast.mjs: in Chromium's own dark and light forced colours, and on the
  ordinary paper. A theme with a mid-toned background could leave the red short.

**Pressing a quote never works a control that it hides.** A tap on it, other than on its button, puts
it away and does nothing else. So does a click on a quote that a finger or the keys brought up. A mouse
that moves still reaches the dots under a quote, and its own quote goes as soon as it leaves the chart.

- *Only tested:* for quotes that a finger, the mouse or the keys brought up, over the dots, the motions,
  “Stop press”, the switch and the tabs.

**A click replays the row that's lit and quoted,** even if the keys or a finger chose it. With none lit,
it replays the row under the pointer. When the page scrolls under a resting mouse, its quote follows it
to the new row.

- *Only tested:* after each pair of a scroll, a key, a tap and a resize.

**A quote opens wholly on the screen,** with its words and its button inside the card, in any window
from 360 pixels wide and 300 high. It covers its dot if it must.

- *Only tested:* for the chart's corners and the longest quote of two years, in the smallest window and
  in random ones.

**An alibi clears the accused.** It's the lowest-numbered attempt in which at least three streaks
start and the accused isn't flattened, however the rows are sorted. If there's none, it's the first in
which they weren't late, which is attempt 1 for everybody but last year's dawdler.

- *Proved,* for any year: anybody who's wrongly accused has an alibi, and wasn't late in it. It's the
  first row that qualifies, or else the first in which they were prompt.
- *Only tested:* counting a row's streaks to see whether it qualifies, and that the button plays the
  alibi's row.

**The commentary keeps the secret.** It calls every latecomer “Somebody” until that year's dawdler
has been named. Quotes, “Worst off” and the label on the accused always give names, so a replay with
just one pile-up can still give the dawdler away.

- *Proved:* while it's keeping the secret, it says the same whoever stands where.
- *Only tested:* its words, and that it starts naming names just when the dawdler has been named.

**The shouter's words are never cut off,** in any window from 360 pixels wide. When the camera leaves
the shouter behind, their balloon stays at the frame's edge, and in a wide shot it grows to keep its
type at 12 pixels. The cry stays for two and a half seconds. A replay that's too tall for the window
opens at its top.

- *Proved:* the film runs for at least a second and a half after the shout.
- *Only tested:* that the words are whole and legible, on generated attempts and in random windows.

**The replay's bottom edge never cuts through the band.** A window that's too short for the whole
picture still has to be scrolled.

- *Only tested:* all through attempt 27 in three windows, and through attempt 48 in random ones.

**Sorting loses nothing.**

- *Proved:* each order ranks every attempt once, in rising order of its measure, and ties stay as
  they happened. A shouter's block has all of their attempts, once each, and no others.
- *Only tested:* that each tab has the right measure, and prints the rows in that order.

The simulation is also tested against a plain model that walks the crew a millisecond at a time. The
peel, the camera, the rolling fruit, the controls, the coupon's search and double clicks, the key and
the story's figures are only tested. The camera, the key and the coupon's prompt are tried in windows
of many sizes.

## The code, in site/src

| | |
|-|-|
| The rules, with no vars or views | `attempt`, `day`, `relapse`, `conditions`, `crew`, `inquiry`, `stripes`, `buckle`, `skeleton`, `stall`, `quotes`, `orders` |
| The committee's rules, likewise | `motions`, `rerun`, `committee` |
| Layout and timing, likewise | `halftone`, `lettering`, `film`, `camera`, `balloon`, `peel`, `geometry` |
| The state | `edition`, `reader` |
| The front page | `app`, `columns`, `picture`, `chart`, `axes`, `interview`, `portrait`, `coupon`, `meeting`, `hindsight` |
| The replay | `replay`, `strip`, `street`, `dragon`, `scenery`, `greengrocer` |

It uses Stet's look, icons, tabs, dialog, combobox and floating panel. These parts were left:

- Tooltips need an element for each target, and a row's forty dots are one path.
- extra/zoomable takes the drags, double clicks and arrow keys that the chart needs for itself. The
  browser's own pinch zoom works.
- extra/sortable is for ordering by hand, and extra/data_table for cells of text. These rows are 4
  pixels tall.
- The switch is two buttons, since tabs need a panel of their own, and the chart is already the
  orders' panel.
- Shortcuts are for the whole page, and the chart's keys apply only while it has the focus.
