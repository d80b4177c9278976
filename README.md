# The One Star Scarecrow

This is a toy that runs in a web page. You stretch a rubbery mosaic scarecrow and let him go, to
frighten the crows. They aren't frightened. One of them, the critic, awards him a single star. Then
six crows on the harvest bunting pass along ever ruder impressions of your fling, until the last one
twangs its neighbors into the sky. The news draws a crowd, and their rumors fill a scrapbook.

## Start it and play

You need Stet, and Node 22.15 or later. Stet's pages are experimental, and this one has only been
tried in Chromium. Run this in the project's folder, and open http://127.0.0.1:8080.

    stet run

- Drag his hat or a sleeve, and let go. Different kinds of fling start different rumors.
- Pull or tap the bunting to bounce the crows, even while they perform.
- The buttons in the bar make four ready-made flings, pluck the bunting and turn the sound off. They
  work from a keyboard, and buttons for the other three kinds appear while one is in use.
- Open the Scrapbook to read the rumors that you've collected, or to ask for an encore.

For example, press **Lash** on your first visit. He's hauled to the right and let go, and about two
seconds after the press the critic holds up one star and says "Frankly, a stretch." Over the next
eleven seconds the crows say this, from left to right:

    He went like this.
    No, like this.
    Like wet laundry.
    Slapped his own face!
    Kicked his own rump!
    INTO THE NEXT COUNTY!

The Scrapbook button then says "1 of 17".

## What is proved, and what is only tested

The simulation is proved to bring him back whole, to give the first crow your exact fling, and to
make each impression come from the one before. There are also proofs about clicks, the pace of a
rumor, the scrapbook and encores. Each rule below that's proved begins with **Proved**, and holds for
any presses, moves, lifts, buttons, resizes, saved books and ticks, in any order.

The other rules are only tested. That includes all the drawing, the sorting of flings into kinds, and
that the browser's events and frames reach the simulation. It's also only tested that the program
never panics, since a proof covers just the calls that return, and some indexes and sums are checked
as it runs.

Some things have had less checking. Zooming and graphics resets have been tried with an emulated phone
and a GPU in software, but not on real ones. The notes of a show are tested for range, but nobody has
listened to them, and neither the fanfare nor the sound's pause for the book is tested. The gray of
old bubbles has only been checked in pictures.

## The rules

A *tick* is a 120th of a second. A *unit* is a ninth of a tile, which is one pixel in a window of 1280
by 920. A *show* is one rumor's trip along the bunting, and a *cutting* is a rumor in the scrapbook.

### Holding him

- He follows the hand or the button. A flick takes him at least four fifths of the way, even between
  two frames. In a still hand he comes to rest within four seconds, or twelve if his hat is held lower
  than its home.
- The first pointer on him has him, and another's drag does nothing, even if the first is only
  resting there. Another pointer can hold the bunting meanwhile.
- An interrupted touch, a release beyond the field, a right click that opens the browser's menu,
  switching to another window and opening the book each count as a lift.
- **Proved:** He's held only while a pointer or a button's fling has him. Lifting that pointer, or
  all of them, ends its hold, and a button's fling ends by itself within two seconds.
- **Proved:** A fling's button begins a fling, unless a hand or a button is really pulling him already.
- **Proved:** Once he's been left alone for five seconds of play, all his joints are still and at
  home, and every tile is exactly where it began, because the last tick puts the joints there.
- The springs have by then brought him to within a ninetieth of a tile, so he doesn't snap. Each
  letter of his pattern becomes a tile, and the build works out that each begins in its place.

### Clicks

- **Proved:** A press is a click until its pointer has moved 12 pixels across or up or down, and then
  it begins a fling. A click doesn't begin, end or displace any fling, or disturb a button's.
- **Proved:** From one pull until the next, holding him still doesn't change when the critic comes
  down, which flings are reviewed and when, how long they are, or their pace. The proof covers an
  encore that's waiting already, but not one that's asked for meanwhile. That a whole run of flings
  gets the same reviews with clicks as without is only tested.
- The 12 pixels count from the same place after a resize.
- A click does stop him while it lasts. The crows copy the pause, a long press leaves them no lashing,
  and the next pull finds him somewhere else.

### What the crows see

- A pose is where his hat, sleeves and chest are, each to the nearest unit.
- **Proved:** A fling is recorded as his pose at each tick. That's the last three seconds of the pull,
  and then a second and a half of lashing, unless he's pulled again. A pause in the pull is cut to a
  fifth of a second. Once three seconds are recorded, a hand that only trembles, within 11 units,
  pushes out no more of the pull.
- **Proved:** The recording goes to the critic, unless the pull stayed under 12 units from home. Only
  a newer fling can displace it there, so a busy critic reviews just the latest. That the critic
  always finishes flying down, which a waiting fling or encore depends on, is only tested.

### The seven kinds of fling

A fling's kind is told from the recorded pull, by the first of these rules that fits. So very slow
trips, or loops that are followed by a long, slow haul, can be taken for a plain pull.

1. A hand that doubles back three times or more makes a **spin** if its loops are at least three
   tenths as broad as they're long, and otherwise a **shake**. So an oval or a figure of eight that's
   200 by 100 is a spin, and one that's 400 by 80 is a shake. The slant, the way that each loop turns
   and where the hand stops don't matter. Each trip there and back is measured by itself, and longer
   ones count for more. Coming back by under 40 units is only trembling.
2. A single loop that comes back to where it began is a spin if it's that broad.
3. A pull that curls three quarters of a turn one way is a spin, unless it's a flatter loop of that
   sort, which is a shake.
4. A pull with three sharp corners is a shake.
5. A downward pull of under 220 units, which is about half his height, is a **droop**.
6. A pull that goes under 110 units, both across and up or down, is a **twitch**.
7. A pull that goes further up than across is a **boing**.
8. Any other pull is a **lash** by the hat, or a **wave** by a sleeve.

The tests draw ovals, boxes, diamonds, arches and figures of eight from 120 to 1200 units long, at one
to four laps a second, and smaller ovals down to 55.

### The impressions

- **Proved:** A show is made of the very recording, and isn't altered or dropped until the last crow
  has finished. The first crow strikes every pose of it, in order and one to a tick, and is on the
  bunting for its whole turn.
- **Proved:** Each other crow overdoes what the one before it performed at the same point in its turn.
  Its head, wings and belly each move the same way, to within 18.5 degrees. Each goes further, unless
  it had hardly moved, and never more than twice as far, measured along its longer axis.
- **Proved:** Several shows can be on the bunting at once, but each crow gets its whole turn in each,
  and never two turns at once.
- For the seven ready-made flings, the last impression is still like its own fling, and unlike the
  other six. Each face is ruder than the last, and no two rumors share a remark.
- The twang throws the last crow's two neighbors, even while you hold the bunting. One that's still
  performing carries on in the air, and one that's in the air already is sent back up as high.

### The crowd and hot gossip

- **Proved:** The crowd never outgrows the field's 100 seats.
- Three flings fill those, and the bar then says "Sold out". A reload empties the field and clears
  the rating. The crowd joins in at the end of each show.
- **Proved:** A fling is *hot gossip* just if all 100 guests have landed when it gets its star. Each
  crow then begins one second after the one before. In every other show, including every encore,
  they're a second and three quarters apart. No show changes pace.
- **Proved:** Hot gossip never overtakes. A crow that's still busy with an earlier show begins as soon
  as it's free.
- In practice only the last crow is ever late, and by up to three quarters of a second.
- **Proved:** The pace changes neither the time from the star to the first crow's turn, nor the poses.
- At either pace a fling gets the same words and cutting, and the bubbles, the sounds, the twang and
  any ceremony come with their crows.

### The scrapbook

- The book has a place for each of the seventeen rumors, grouped by kind, and says how to make each
  kind. A cutting shows the review, the six remarks and their sketches. An empty place gives away no
  words.
- **Proved:** A new fling gets a rumor of its own kind. That's the first which is neither in the book
  nor on its way, if there is one. An encore doesn't count as on its way.
- If there's none, it gets the rumor after that kind's latest in this visit, so they take turns.
- **Proved:** When the last crow begins a rumor that isn't in the book, its fling is pasted in, unless
  it's an encore. Nothing else changes the book, apart from reading the saved one, which replaces it
  whole. So a cutting keeps the first fling that earned it.
- **Proved:** Until the book is full there's a kind to suggest, and it has an empty place. That the
  hint suggests it, after four reviews, is only tested.
- His Lifetime Achievement Award is one star, which he wears whenever the book is full. After the
  finale of the rumor that filled it, the crows hold one ceremony, in which the star swells. That
  lasts nine seconds, stops no play, and is held only in the tab that earned it.
- **Proved:** There's a ceremony only while the book is full.

### Encores

- **Proved:** Asking for an encore changes nothing but which one is waiting. That's the latest that
  was asked for, and is always a cutting that's in the book.
- **Proved:** It begins as soon as the critic is free and no fling is being made or is waiting, and no
  sooner.
- The critic then sets off or warms up, 0.7 seconds before its turn, and new flings wait for it.
- **Proved:** It has the cutting's own fling and rumor, and so the same poses. It adds no review or
  cutting, and draws nobody to the crowd.
- The bar says when one is coming. It's fitted to the present window, has the rumor's words, and ends
  in a twang. He stands still, there's no scorecard or review bubble, and it doesn't change which
  rumor comes next.

### Saving

- The book is saved in the browser, and tabs share it. A fling reads back exactly. A damaged cutting
  is left out, and can be earned again.
- **Proved:** A saved cutting that passes the checks for damage is read back into its own place,
  whether its fling is of that kind by today's rule or by the older one. That two such older cuttings
  keep their very sketches and encores is only tested.
- Saving a cutting never erases or replaces one that's saved already. But if two tabs earn the same
  one within a few milliseconds, the later may keep it.
- **Proved:** Only saving a cutting and Start afresh write to the browser's storage, and Start afresh
  does so only after a yes.
- Start afresh empties the book in every tab, and drops a waiting encore. It stops no show, so a
  fling's rumor that's still on its way is pasted into the empty book.
- If the browser won't save a cutting, the book keeps it for this visit, says so, and offers it again
  with each new one. That has three limits. A refused seventeenth cutting is never offered again, an
  unsaved cutting outlives another tab's Start afresh, and the warning can linger after another tab
  has saved that cutting.

### On the screen

- Each crow is drawn in its pose, and all six at one scale, which is a fifth of the scarecrow's if
  that fits. To make room, the bunting is let down and hauled in from the sides until the show ends.
- If the last crow still wouldn't fit, all six are scaled down together. In a window of 1280 by 920, a
  haul to a corner is drawn at about an eighth. A huge spin, or a pull that goes on beyond the window,
  can be smaller still.
- For a straight pull that ends anywhere in a window of 260 to 2600 pixels each way, each crow reaches
  at least 15% further that way from its own feet than the one before.
- Every performer's face stays inside the window, unless it's thrown or you carry it out with the
  bunting. Performers can flail across each other, and on an upright phone the rest huddle for the
  finale.
- Each crow's bubble has a sketch of its own version, unless the window is too small. The bubbles stay
  where they are, behind the performers, and their tails follow the crows and stay thick. Once a show
  is over and a newer one has begun, its bubbles turn gray, but stay solid and easy to read.
- The critic's review goes above its scorecard, or below its pumpkin if an earlier rumor is still on
  the bunting. It's whole, and in front of the crowd and the scarecrow, but behind the performers.
- Neither he at rest nor the pumpkin covers a placard. A guest whose placard would be hidden has none,
  and its sign goes to a later guest.
- The book, the buttons and the hints fit a window that's 320 pixels wide or more. Every rumor is
  tested to be whole in six small windows. In a smaller one, such as 320 by 480, bubbles can touch.

### The browser

- Time stands still while the book is open or the tab is hidden.
- The book and the bar can be zoomed in on. While the page is zoomed in, two fingers on the field pan
  it or pinch it out again, and one finger still plays. Once it's zoomed out, both fingers play.
- If the browser resets its graphics, every canvas is painted again as it was, and play goes on.
- If the device asks for less motion, the glitter and the scenery keep still, and there are no sparks
  or fireworks. The ceremony has no confetti or flying, and the Scrapbook button lights up without
  hopping. The scarecrow and the crows still move.

## Working on it

    stet run --watch    # serves it, and reloads after each change
    stet test           # the page's tests need Chromium, and --scripts needs Python 3 too
    stet prove
    stet release        # writes the site to site/dist

The code is in site/src.

- rules/ is the simulation, which has no vars or views. Start at game.stet, which knows which pointer
  has what, and at festival.stet, whose tick runs the steps in festival/. Those have most of the
  claims. manner.stet sorts flings, and old_manner.stet is the older rule that saved cuttings need.
- paint/ draws on the canvases, starting at scene.stet.
- play.stet holds the game and passes it the browser's events, easel.stet keeps the canvases fitted,
  and shelf.stet saves the book. The views are field.stet, gossip.stet, review.stet, playbill.stet and
  book.stet.
- The tests share the helpers in rules/gestures.tests and, for the page, in visitor.tests.

The page uses Stet's look, icons and dialogs. It leaves out extra/gestures, which is for panning and
zooming. It has no toasts or tooltips, since the bubbles stay up and sit behind the performers. It has
no tabs, since the book should show all of its empty places together, and no shortcuts, since the
keyboard already reaches every button.
