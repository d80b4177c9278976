# Reviews

## 2027-01-08, of df78881

Two small bugs, and none in the timing of hot gossip.

### Bugs, worst first

**1. The critic's review bubble hides a performer's face.**

- Input: open a window of 1280 by 920, with an empty field. Take half a second to drag the tip of his
  hat from (640, 356) to (40, 846), wait a fifth of a second, and let go. Press Droop three seconds
  later, and look five seconds after that.
- Right answer: the third crow's face can be seen. The ticket says that "every performer's face stays
  in view until it's thrown", and README.md says that the speech bubbles "sit behind the performers".
- What it did: "I have been menaced more by lettuce." was drawn over that crow's whole head, at the
  height of its impression. Only its neck and the edge of its hat showed. By the simulation that
  lasts about 0.4 seconds, and happens in wide, low windows too, such as 844 by 390 and 1366 by 660.
  I saw it only at the leisurely pace.

**2. A cutting that the browser wouldn't save survives Start afresh in another tab, and comes back.**

- Input: open tabs A and B, and fill the browser's storage, as with `set_storage_full(true)`. In A,
  press Droop and wait 15 seconds. In B, press Scrapbook, Start afresh and Empty it. Make room in the
  storage. In A, press Wave and wait 15 seconds.
- Right answer: both tabs say "0 of 17" after the yes, and "1 of 17" after the wave. README.md says
  that "Start afresh empties the book in every tab", and the question says "Every cutting will be
  thrown away, for good."
- What it did: A still said "1 of 17" after the yes. After the wave both tabs said "2 of 17", and the
  droop's cutting had been saved with the wave's.

### For the owner to decide

Both of these fit what README.md says.

- **Only the open book says that saving has failed.** With the storage full, press Lash. The bar
  counts "1 of 17" with no warning, and a reload makes it "0 of 17". Someone who doesn't open the
  book could lose all seventeen that way. Should the bar say so too?
- **A busy critic drops a fling without a word.** Press Lash, Wave and Droop, 2.4 seconds apart. He
  does all three, but the wave gets no star, rumor or cutting. Should the bar say that it was missed?

### What else was tried, and held

- **The built site, in Chromium in real time:** the ticket's first case, whose six remarks came within
  0.05 seconds of their times, and its encore. Sound was on, and paused for the book, but nobody
  listened. Also blocked storage, going Back to a page after another tab had started afresh, and 150
  seconds of random drags, buttons, encores and resizes, which gave no error and lost no cutting.
- **Page tests:** earning all seventeen, the ceremony and a reload. Twelve kinds of damage to a saved
  cutting, each of which cost only that cutting. Four rumors' bubbles in 28 windows, from 360 to 3440
  pixels wide, with none overlapping or cut off. Old bubbles were easy to read in a picture.
- **The simulation, at both paces:** 2,500 runs of four overlapping flings, some with encores, in six
  windows, and 900 shakes and spins at ten rhythms. No face left the window before it was thrown. In
  those runs, each twang that was measured threw both neighbors at least 150 units up.
- **The buttons' flings:** in 5,880 pairs, with the second begun while he still wobbled, the second
  was always sorted into its own kind.
