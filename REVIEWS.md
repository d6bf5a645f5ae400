# Reviews

## 2027-01-08, of 8947d76

### What was tried

The built page was driven in Chromium by mouse, touch and keys, in windows from 360 to 1280 pixels
wide. It was played from 1974 to 2018. Nothing panicked, and apart from the two bugs below, these all
came out right:

- The headline, and the name in the story, in each of the first 30 papers.
- Every affordable choice of motions from 1974 to 1986, with the minutes and the rosette checked
  against the printed dots.
- 28 odd entries on the coupon, and switching, winding, resizing and replaying a film as it ran.
- In throwaway tests: that the dragon stays whole and parks, in every attempt of five relapse years
  and a rerun of each. Also every alibi to 2074, and the relapser's place in 1,000 years.

### Bugs, worst first

**1. In about one year in seven, no number can be seen to start a stripe in all five blocks.**

- *Input:* reach 1984, by accusing 21, 10, 38, 21, 12, 14, 9, 34, 27 and 8 in successive papers. Sort
  by “Who was shouting”. The caption asks “Which number starts a solid stripe in all five?”
- *Right:* the dawdler, 10, starts one that can be seen in each block. SPEC.md says that the slow
  carrier can be found from the chart alone, and this is how the paper says to do it.
- *Seen,* at 1280 and at 360 pixels wide: the Major's block has one black mass, which starts under 8
  and runs on through 24 and 10. Even at three times the size, there's no edge at 10. The thinnest dot
  under 24 has a radius of 4.37, where “solid” is 4.5. So to the eye, 8 and 10 each start four stripes,
  and the question has no answer. The Vicar's block, or the name in the story, still settles it.
- *Also seen* in 1986, where the dawdler is 37. In the Lollipop Man's block, the only stripe starts
  under 32, and the Major's barely has an edge at 37. To the eye, 32 starts more stripes than 37 does.
- *How often:* in 141 of the 1,000 years from 1975, some block has no dot under a radius of 4.2 in the
  column to the dawdler's left. The first are 1984, 1986, 1999, 2025, 2027 and 2028. README.md named
  1984 as “very faint”.

**2. On a phone held sideways, “Replay this row” can be off the screen.**

- *Input:* a touch screen of 844 by 340, in 1974. Scroll until attempt 100 is halfway down the window,
  and tap its 21st dot, Iris Wimbush's.
- *Right:* the quote and its button are in view. README.md says that on a touch screen the quote has a
  button for the replay, and a finger has no other way to replay a row.
- *Seen:* the quote runs off the bottom. The top 8 of the button's 44 pixels show, as a black line with
  no words. It comes into view if you think to scroll the page. The button overflows the quote's box
  for any tap from 130 to 210 pixels down, and over a narrower band at 740 by 360 and 844 by 390.
- *Also seen* at 740 by 300, on the last dot of attempt 200, halfway down: none of the button shows,
  and the line “Attempt 200: …” spills out of the box and is printed over the coupon's words.

### For the owner to decide

- **An alibi can still give the answer away.** In 2018, accuse last year's dawdler, Pam Entwistle (16).
  No row qualifies, so her alibi is attempt 1. It has a single pile-up, with Pam flattened in the
  middle of it, and “Worst off” names the dawdler, Hari Gill. That follows README.md's rule. Up to
  2074, four alibis fall back like this, all of them a relapser's. Those of 2018 and 2060 have only the
  dawdler's streak, and those of 2018, 2027 and 2064 show the accused flattened.
- **One block still gives the answer,** which was the ticket's complaint. The Vicar's has only the
  dawdler's stripe, and the story points to him.
- **A reload goes back to 1974,** as README.md says. Getting back to a later year means solving every
  paper again.
- **On a phone, “Read next year's paper” stays where it is on the page.** At 360 by 740, the new
  date, headline and chart are all out of sight above, and what shows is an empty coupon.

## 2027-01-08, of e8e1d95

The code is the same as in the review above, so its two bugs stand. This one looked elsewhere.

### What was tried

The built page was driven in Chromium, with touch, the pen and the display settings emulated. Nothing
panicked, and apart from what's listed below, these all came out right:

- Dark mode, reduced motion, a light high-contrast theme, and windows up to 3840 pixels wide.
- A whole year by keys alone, following the focus. Holding Enter on the coupon, and Escape in mid-peel.
- A pen, a right click, a long press, picking a dot while pinched in, and dragging the slider out of
  the replay.
- Ninety replays in a row, which left no elements or listeners behind. On a processor slowed six
  times, accusing, ticking and turning the year each took under a second.
- In a throwaway test of 200 years: no real attempt spares the van or leaves anybody unsquashed, and
  everybody who blames the band ends up within 4.5 m of it along the kerb. From 1974 to 1979, no
  affordable choice adds flattenings or dents, and 64,800 of the reruns' quotes name only upset fruit.

### Bugs, worst first

**1. A tap on a quote presses the control that's hidden under it, and can throw the year away.**

- *Input:* a touch screen of 1180 by 820, which is a tablet held sideways. Accuse 21, and carry “Strong
  tea”. Scroll to 200 pixels from the top, and tap the last dot of attempt 90. Hari Gill's quote opens
  over part of “Stop press”. Tap the end of his words, “I only came out for a loaf.”
- *Right:* the quote stays or is put away, and nothing else happens. It's an opaque card with a button
  of its own, and the reader didn't touch any control that they could see.
- *Seen:* the tap presses “Read next year's paper”, behind the card. The paper becomes 1975's, and
  1974's committee and rerun are gone. The only way back is a reload, so in a later year it means
  solving every paper again.
- *Also seen,* with no motion carried: tap the first dot of attempt 20, and then Rita Chung's portrait.
  That carries “Strong tea”, and the chart changes to the rerun.

**2. With a dark high-contrast theme, the chart is black on black.**

- *Input:* open the page with forced colours and a dark scheme, as Windows' dark contrast themes set
  them. In Chromium's tools, emulate `forced-colors: active` and `prefers-color-scheme: dark`.
- *Right:* the dots stand out from the paper, as the story's words do. The chart is the whole puzzle,
  and this setting is used by people who need more contrast.
- *Seen:* the paper turns black and the story white, but the dots stay #211d1a, for a contrast of about
  1.3 to 1. The big pile-ups are faint smudges. The small dots, “TAIL”, “HEAD”, and the key's dots and
  sizes can hardly be seen at all.

**3. After a scroll, a click replays a different row from the one that's lit and quoted.**

- *Input:* a window of 1280 by 720, in 1974. Point at the 11th dot of attempt 41. Without moving the
  pointer, scroll down 100 pixels by the wheel, wait two seconds, and click.
- *Right:* the red row, the quote and the replay are all of one attempt, whichever that is.
- *Seen:* row 41 is still red, and Frank Tibbs's quote from attempt 41 is now under the pointer. The
  click replays attempt 69. It's a small bug, since it needs the pointer to stay quite still.

### For the owner to decide

- **Pinched in on a phone, a quote doesn't fit the screen.** README.md leaves zooming to the browser,
  and a row is under 2 pixels tall there, so it's the way to pick a particular dot. The right dot is
  picked, but at 390 by 844 and twice the size, half of the quote is off the screen until you pan.
- **Large type doesn't fit a narrow window.** At 360 pixels wide, with the browser's type at 20 pixels
  in place of 16, the last tab is cut off at “Who was” until the tabs are scrolled. Once a motion is
  carried, the switch makes the whole page scroll sideways.
