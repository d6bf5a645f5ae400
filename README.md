# Back a Bit, Dragon

This web page is a puzzle disguised as a local newspaper. Its smudged photograph is really a chart
of 200 attempts to back a forty-person carnival dragon between two vans. Each row is an attempt,
each dot is a carrier, and the fatter the dot, the harder they were squashed. One carrier, the
*dawdler,* always passes “Stop!” on late, and your job is to find out who.

## Running it

You need Stet and Node 22.15 or later, and Chromium for the tests. Stet's pages are experimental,
and this one has only been tried in Chromium.

    stet run --watch       # serves the page
    stet prove             # proves the claims
    stet test --scripts    # runs the tests, in about ten minutes

## An example: the paper of 1974

1. Run `stet run --watch`, and open http://127.0.0.1:8080.
2. Point at the first dot of the row marked “No. 25”. Agnes Twill, who was “Laminated by 285 cm”,
   says “I found the van. You’re welcome.”
3. Click, and the row peels off and replays attempt 25 from above. You can pause it and wind it
   back. Press “Stick it back” to close it.
4. Type `16` under “Bib number or name”, and press “Accuse”. The paper apologises to Pam Entwistle,
   who “starts a streak in 29 of the 200 rows”, and offers her alibi.
5. Choose “Who was shouting”. The rows shuffle into five blocks, each headed by its bib numbers.
   Look for the number over the left edge of a solid black stripe in all five.

**Warning: the next step gives the answer away.**

6. The number is 21. Type `21`, and press “Accuse”. The headline becomes “It was Una Doyle”. You can
   now chair the committee, or read next year's paper for a new puzzle.

Everybody starts with this paper. Nothing is saved, so a reload goes back to it.

## The rules, and how they're checked

The proofs are about the numbers that the page is given. That it draws them is only tested, by
reading the page back.

A proof also says nothing of code that *panics,* or stops with an error. Working out an attempt's
quotes, dragon, upset crates, commentary and damage is proved never to panic. That's only tested for
*dealing* a day at random from its year, the committee's sums, the chart's layout, the camera and
the views. So “any year” means any year whose paper gets printed.

### The dragon

The crew sets off 80 cm apart. The shout goes to the tail, and each carrier stops on hearing it and
tells the next after a delay. A marching band slows the message and sets the pace. A carrier's
*squash* is how far the next one tried to walk into their space. Beyond 50 cm they're *flattened,*
and the rest is passed on as a pile-up. This is tested against a slow model.

**The dragon never comes apart.** It's proved that at every moment there are forty carriers, in
order, 30 to 80 cm apart along the kerb, and that none goes through the rear van. However they
buckle, neighbours stay within the 115 cm of cloth. The head and the tail are on the end carriers
and turn with them, but never backward, and the tail fits the room behind it.

**It parks between the vans.** It's proved that the nose, 1.9 m ahead of the front carrier, ends up
behind the front van, and that nobody in the front half is squashed until it's within a centimetre
of that. The flame gets in too if nobody reacts in under 55 ms, and on any day nobody does. It's
only tested that the carriers, the head and, given those 55 ms, the flame swing wide enough to miss
that van.

**A touch isn't a dent.** It's proved that the rear van is “Dented” just when it stops the tail,
with 90 cm of it left, “Spared” just when the tail keeps its full length, and “Tickled” in between.
It's only tested that the full length is 2 m. No real day spares the van, though only 1974 is
tested. The story and the minutes count only the dents.

**Dots, quotes and replays come from the same attempt.**

- It's proved that a replay has each carrier where the simulation does along the kerb, to the
  centimetre, and that the room between two shrinks by just the squash, down to 30 cm. The film
  starts before the shout or the crash, and ends on the row's squashes.
- It's proved that the late make excuses, and nobody else does. Of the rest, whoever walks into the
  van or a pile-up complains of a crash, and only those whom the band held up blame it. A pile-up is
  traced to a late carrier or the van, with everybody in between flattened.
- It's proved that a carrier who ends up in a crate upsets it, and that no crate goes over without
  somebody in it. So not every replay spills fruit, and the head may hang over a crate that stays
  up.
- It's only tested that the words fit those facts, and that each year has its own quotes, replays,
  sorting and figures.

### The puzzle

A column is a place in the dragon. Each of the five shouters lines the crew up differently, so only
sorting by shouter exposes the dawdler. Other carriers are late now and then, as false trails.

A *streak* starts at a flattened dot that's fatter than the one on its left. A *stripe* starts at a
column whose dots are all solid, if at least one in the column on its left isn't. Its edge is
*clear* if the dot on its left is unflattened in at least 25 of the block's 40 rows.

**The dawdler can be found from the chart alone.**

- It's proved for any year that the attempts are numbered 1 to 200, and each has every bib once. One
  carrier is late in all of them, with a solid dot, and they alone start a streak in every row. Each
  shouter has a block, headed by the bibs of all their attempts.
- It's proved that the coupon's rule, which reads only the squashes and bibs, accepts the dawdler
  alone.
- It's checked on every call, before a paper is printed, that the dawdler alone starts a stripe in
  all five blocks, each with a clear edge. A day that fails is dealt again with the same dawdler.
  The page would panic after ten deals, or if a day failed after the relapse.
- It's only tested that the first thousand years need one deal, that a solid dot has a radius of at
  least 4.5, and that each line of bibs is over its own rows.
- In about one year in 300, a short stripe starts by chance in the running order, where no bib is
  printed. It's only tested that none of its five runs of forty rows has one from 1974 to 2359, and
  that in random years none runs all the way down. The van can blacken the tail's columns, but that
  starts no stripe.

**The coupon takes a bib, or the start of either name.** “16. Pam Entwistle”, “Pam Entwistle, bib
16” and “bib 16” work too, if number and name agree. A double click on its buttons counts as one, as
do two taps on one spot within 600 ms. This is only tested.

**An alibi clears the accused.** However the rows are sorted, it's the lowest-numbered attempt in
which at least three streaks start and the accused isn't flattened. Failing that, it's the first in
which they weren't late, which is attempt 1 for all but last year's dawdler. It's proved that
anybody who's wrongly accused gets that alibi, and wasn't late in it. Counting the streaks is only
tested, as is the alibi's button.

**The commentary keeps the secret.** It calls every latecomer “Somebody” until that year's dawdler
is named. It's proved that its secret version says the same whoever stands where. Its words, and
when they change, are only tested. Quotes, “Worst off” and the label on the accused always give
names, so a replay with one pile-up, even an alibi, can give the dawdler away.

**Last year's dawdler only behaves for the Vicar.** From 1975 the story names them, and for that one
year they *relapse,* taking exactly 1.5 seconds whenever he isn't shouting. To the quotes, the
coupon and the committee they're an ordinary latecomer. If they're this year's dawdler too, the
story still names them, and the day stays as it was dealt. Nothing else changes, with two
exceptions.

- Where they would spoil the dawdler's clear edge, they change places with the nearest carrier
  toward the tail whose place leaves it clear, or failing that, with the one just headward of the
  dawdler. That's in that shouter's line-up alone, and the delays stay with the places.
- If they happened to be late in all the Vicar's attempts too, they'd be prompt in the first of
  those.

It's proved that the story picks the carrier whom last year's coupon accepts, or nobody in 1974, and
that they're late for all but the Vicar, by those 1.5 seconds if they relapse. It's also proved that
the dawdler stays put, that one other carrier at most moves in each line-up, and that no gap, speed,
shouter or other place's delay changes. The Vicar's attempts are untouched if the relapser was
prompt in any. When and where they move is only tested, as are the story's words and who the first
thirty dawdlers are.

### The committee

Once the year's dawdler is named, you have £10 to spend on six motions. Tick one to carry it, and
untick it for your money back. One that you can't afford says how much you're short. Each year,
every motion takes the price that the one below it had, and the last takes the first's.

| Motion | 1974's price | In every attempt |
|-|-|-|
| Dawdler to the front | £2 | The dawdler takes the front place, and those who were ahead move one place tailward. Each keeps their own delay. |
| Elocution lessons | £6 | The dawdler's delay is 80 ms. |
| Strong tea | £5 | Every other latecomer's delay is 80 ms. |
| Band to the pub | £4 | Nobody who was prompt takes over 80 ms. |
| Speed limit | £3 | Any speed over 0.90 m/s becomes that. |
| Move the vans | £3 | The gap grows by 2 m, to 36 m at most. |

The minutes give the money left, and the flattenings and dents under those motions against the real
day's, whichever picture is shown. Next year's paper starts on its real day, with no committee, and
then a fresh £10.

**The committee never overspends, and the rosette is fair.** It's proved that the carried motions
cost £10 at most, that a tick is refused only when it would overspend, and that shortfalls, refunds
and the prices' moves are as above. It's also proved that you have the rosette just when no
affordable choice flattens fewer. The prices of 1974 are only tested, as are counting the
flattenings and dents, and that the committee sits at the right time, with the right day and
dawdler.

**A rerun differs from its real attempt only as the carried motions say.** That's proved, so earlier
ticks and their order can't matter. It's also proved to have every bib once and nobody quicker than
55 ms, and attempts that shared a line-up still do. So all that's proved of the dragon holds for a
rerun.

**The chart and the replay follow the picture that's shown, and the news never does.** Ticking or
unticking shows the rerun, in the order that you chose. Its caption is “Artist's impression.” and
the motions, and its quotes and replays say “Attempt 27, rerun”. While a motion is carried, a switch
offers “As it was” and “As it might have been”. In the replay, it starts the other film from its
beginning. The headline, the story and “Stop press” always tell of the real day. This is only
tested.

**At a desk, the committee takes the story's column,** and the story moves to the foot of the page.
In a narrower window, it comes after “Stop press”. It's only tested that a window of 1280 by 900 can
show the motions, the minutes and the whole chart together.

### The chart and the replay

**Sorting loses nothing.** The rows go in running order, or by gap length, speed or who was
shouting. It's proved that each order ranks every attempt once, in rising order, with ties as they
happened, and that a shouter's block has just their attempts. It's only tested that each tab has the
right measure.

**Pointing, a tap or the arrow keys light a dot and bring up its quote.** Where dots overlap, or on
bare paper, the nearest wins. This is only tested.

**A quote is wholly on the screen, and pressing it never works a control that it hides.** All of
this is only tested.

- A quote fits any window from 360 by 300 pixels, with its words and button inside the card. It
  covers its dot if it must.
- A click or Enter replays the row that's lit and quoted, whatever chose it. With none lit, a click
  replays the row under the pointer. A finger's quote has a button for this.
- A tap on a quote, other than on its button, puts it away and does nothing else. So does a click on
  a quote that a finger or the keys brought up.
- A mouse that moves reaches the dots under a quote. Its own quote follows it when the page scrolls,
  and goes as soon as it leaves the chart.

**The chart can be read in any window from 360 pixels wide,** with all forty columns in view. The
bibs and all its other words are at least 10 pixels, and overlap nothing. A narrow chart grows
taller, its readings take two lines, and its bibs take turns between two lines, with leaders down to
their columns. The chosen size of type is proved for any chart from 312 pixels wide, and the rest is
only tested.

**The chart can be read in a high-contrast theme,** dark or light. Every dot and word of the chart
and its key has a contrast of at least 4.5 to 1. They take the theme's ink, but the bibs, the
accused's dots and the lit row stay red, which is paler on a dark theme. This is only tested, by
test/contrast.mjs.

**The shouter's words are never cut off,** in any window from 360 pixels wide. Their balloon stays
at the frame's edge when the camera leaves them, and grows in a wide shot to keep its type at 12
pixels. The cry stays for two and a half seconds. It's proved that the film runs for a second and a
half after the shout, and the rest is only tested.

**The replay's bottom edge never cuts through the band.** A replay that's too tall for the window
opens at its top, and has to be scrolled. This is only tested, as are the peel, the camera, the
rolling fruit, the controls, the key, the coupon's prompt and the story's figures.

## Limits

- If you pinch in, a quote may need panning. Enlarged type may not fit a window 360 pixels wide.
- Once a tap has put a quote away, a quick second tap works the control that has come into view.
- On a dark high-contrast theme, the caption's “black wedge” is white. A theme with a mid-toned
  background could leave the red short of 4.5 to 1.

## The code

The code is in site/src, with each file's tests beside it.

| Job | Files |
|-|-|
| The rules, with no vars or views | `attempt`, `day`, `relapse`, `conditions`, `crew`, `inquiry`, `alibi`, `stripes`, `buckle`, `skeleton`, `stall`, `damage`, `quotes`, `orders` |
| The committee's rules, likewise | `motions`, `rerun`, `committee` |
| Layout and timing, likewise | `halftone`, `lettering`, `film`, `camera`, `balloon`, `peel`, `geometry` |
| The state | `edition` (the real day), `shown` (the picture), `sorting`, `ruler`, `spotlight`, `projector` |
| Input | `pointing`, `double_click` |
| The front page | `app`, `columns`, `picture`, `chart`, `axes`, `interview`, `portrait`, `coupon`, `meeting`, `hindsight` |
| The replay | `replay`, `strip`, `street`, `dragon`, `scenery`, `greengrocer` |
| The tests' helpers | `playing`, `printout`, `samples`, `models` |

Spec functions and the tests' slow models repeat the code on purpose, and claims and tests spell out
their numbers, such as the 10 that checks `fund`. Keep them apart from what they check. If they
shared it, one slip would change both, and nothing would fail.

The page uses Stet's look, icons, tabs, dialog, combobox and floating panel. These parts were left:

- Tooltips need an element for each target, and a row's forty dots are one path.
- extra/zoomable takes the drags, double clicks and arrow keys that the chart needs. The browser's
  own pinch zoom works.
- extra/sortable is for ordering by hand, and extra/data_table for cells of text. These rows are 4
  pixels tall.
- The switch is two buttons, since tabs need a panel of their own, and the chart is already the
  orders'.
- Shortcuts are for the whole page, and the chart's keys apply only while it has the focus.
