# Reviews

## 2027-01-08, of df78881

Two small bugs, and none in the timing of hot gossip.

### Bugs, worst first

**1. The critic's review bubble hides a performer's face.**

- Input: open a window of 1280 by 920, with an empty field. Take half a second to drag the tip of his
  hat from (640, 356) to (40, 846), wait a fifth of a second, and let go. Press Droop three seconds
  later, and look five seconds after that.
- Right answer: the third crow's face can be seen. The ticket says that "every performer's face stays
  in view until it's thrown", and README.md says that the speech bubbles "sit behind the performers".
- What it did: "I have been menaced more by lettuce." was drawn over that crow's whole head, at the
  height of its impression. Only its neck and the edge of its hat showed. By the simulation that
  lasts about 0.4 seconds, and happens in wide, low windows too, such as 844 by 390 and 1366 by 660.
  I saw it only at the leisurely pace.

**2. A cutting that the browser wouldn't save survives Start afresh in another tab, and comes back.**

- Input: open tabs A and B, and fill the browser's storage, as with `set_storage_full(true)`. In A,
  press Droop and wait 15 seconds. In B, press Scrapbook, Start afresh and Empty it. Make room in the
  storage. In A, press Wave and wait 15 seconds.
- Right answer: both tabs say "0 of 17" after the yes, and "1 of 17" after the wave. README.md says
  that "Start afresh empties the book in every tab", and the question says "Every cutting will be
  thrown away, for good."
- What it did: A still said "1 of 17" after the yes. After the wave both tabs said "2 of 17", and the
  droop's cutting had been saved with the wave's.

### For the owner to decide

Both of these fit what README.md says.

- **Only the open book says that saving has failed.** With the storage full, press Lash. The bar
  counts "1 of 17" with no warning, and a reload makes it "0 of 17". Someone who doesn't open the
  book could lose all seventeen that way. Should the bar say so too?
- **A busy critic drops a fling without a word.** Press Lash, Wave and Droop, 2.4 seconds apart. He
  does all three, but the wave gets no star, rumor or cutting. Should the bar say that it was missed?

### What else was tried, and held

- **The built site, in Chromium in real time:** the ticket's first case, whose six remarks came within
  0.05 seconds of their times, and its encore. Sound was on, and paused for the book, but nobody
  listened. Also blocked storage, going Back to a page after another tab had started afresh, and 150
  seconds of random drags, buttons, encores and resizes, which gave no error and lost no cutting.
- **Page tests:** earning all seventeen, the ceremony and a reload. Twelve kinds of damage to a saved
  cutting, each of which cost only that cutting. Four rumors' bubbles in 28 windows, from 360 to 3440
  pixels wide, with none overlapping or cut off. Old bubbles were easy to read in a picture.
- **The simulation, at both paces:** 2,500 runs of four overlapping flings, some with encores, in six
  windows, and 900 shakes and spins at ten rhythms. No face left the window before it was thrown. In
  those runs, each twang that was measured threw both neighbors at least 150 units up.
- **The buttons' flings:** in 5,880 pairs, with the second begun while he still wobbled, the second
  was always sorted into its own kind.

## 2027-01-08, a second review, of d755e24

This looked where the first didn't: flings as a hand makes them, pinching, a graphics reset, the sound's
output and long play. It found five more bugs, none of which loses a cutting. The code hasn't changed,
so the two above are still open.

### Bugs, worst first

**1. A wild spin that changes direction spreads the droop's rumor.**

- Input: in a window of 1280 by 920, take the tip of his hat at (640, 356). Whirl it twice round a
  circle 200 pixels wide whose top is that point, at two turns a second. Whirl it twice back the other
  way, and let go.
- Right answer: a spin, or at least not a droop. The book's recipe for a spin is "Whirl him round in
  circles.", and SPEC.md says that "a small droop and a wild spin spread quite different rumors".
- What it did: "I have been menaced more by lettuce.", then "He drooped a bit." and so on to "HE IS SOUP
  NOW!" Three turns each way were a droop too, and a circle 400 wide was a lash. The first two turns
  alone were a spin. In the simulation, three figures of eight, 200 wide, were a twitch.

**2. On a phone, zooming in on the book leaves you stuck in a corner of the field.**

- Input: with touch, at 390 by 800, open a book that has a twitch's cutting. Scroll its Encore button
  to the upper half of the screen, spread two fingers on it until it's twice the size, and tap it. Then
  pinch to zoom out, or swipe to reach the bar.
- Right answer: you can get back to the whole field and its buttons, as you can while the book is open.
- What it did: the book closed, and left 200 by 410 pixels of the field filling the screen, with no
  bar. Pinching, swiping, a double tap and a reload all left it just so. I saw this in Chromium's phone
  emulation, and had no real phone.

**3. A shake by hand is called a spin if the hand comes back a little lower than it went.**

- Input: in a window of 1280 by 920, take the tip of his hat, and drag it to and fro four times in two
  seconds, 200 pixels to each side. Let the path be a flat loop, 400 wide and 40 tall.
- Right answer: a shake. The hint says "Try a shake. Drag him to and fro a few times.", and a path
  that's ten times as wide as it's tall isn't "round in circles".
- What it did: "Goes round and round. Goes nowhere.", then "He twirled.", and it earned a spin's cutting.
  A loop 20 tall was a shake in the page, though a spin in the simulation, so the line is about there.

**4. After the browser's graphics are reset, the mosaic is gone and he can't be grabbed where he's drawn.**

- Input: open the page at 1000 by 600 in a Chromium that draws canvases on the GPU, and have it lose
  and restore them, as a driver's reset does. I used `--use-angle=swiftshader --ignore-gpu-blocklist
  --enable-gpu`, and DevTools' `Browser.crashGpuProcess`. Both canvases got `contextrestored`.
- Right answer: the field is as it was, and dragging his hat stretches him.
- What it did: the sky and field were plain dark purple. The rest was drawn 1.6 times too large, with
  his body and the last crows out of the window. Dragging his hat, at (796, 380), did nothing, and
  dragging the empty air at (500, 235) earned a lash. It stayed so until the window was resized.

**5. The book goes on saying that it can't be saved, when all of it has been.**

- Input: open tabs A and B, and fill the browser's storage. In A, press Droop and wait 15 seconds. Make
  room. Press Droop in B, and then Wave and Lash in A, waiting 15 seconds after each. Open A's book.
- Right answer: no warning, as when there's only one tab. All three cuttings are saved.
- What it did: it said "The scrapbook can't be saved in this browser, so new cuttings last only for this
  visit." A reload still had "3 of 17".

### For the owner to decide

- **If the browser refuses the seventeenth cutting, it's never offered again.** README.md says that a
  refused cutting is offered "with each new one", and a full book gets no new ones. I earned the last
  with the storage full, made room, and played three more flings. A reload then had "16 of 17", which
  takes away his award until it's earned again. Should saving be tried at other times too?

### What else was tried, and held

All but the last of these were in the built site, in Chromium in real time.

- **The sound, measured at its output:** it peaked at 0.86 of full scale in five minutes of flings and
  plucks, and never clipped. Turning it off stopped it, even after 21 quick presses. Nobody listened.
- **Long play:** in those five minutes the heap stayed at about 10 MB, and the page gained no nodes or
  listeners. A full book opened in 0.15 seconds. Resizing to 3840 by 2160 stalled it for 0.35 seconds,
  and to 2560 by 100 for 1.8.
- **The book:** earning all seventeen from the keyboard, Escape three times over the question, Enter
  held down on Start afresh, and double clicks on Scrapbook and on Start afresh. None emptied the book
  or left a dialog stuck. Clearing the storage in one tab emptied the other's book.
- **High contrast with a 24 pixel font:** the bubbles, the bar and the book were all readable.
- **Plucks, in the simulation:** 120 taps and pulls along the bunting. All but three bounced a crow, and
  those were a tap at its very end and two slight pulls upward.
