# The One Star Scarecrow

A toy on a 2D canvas. Stretch a rubbery mosaic scarecrow and let him go. A crow awards him one star,
and then six of them pass ever ruder impressions of your fling along the harvest bunting, until the
last twangs its neighbors into the sky. Three flings pack the field with critics, and then gossip
travels faster.

- **Drag his hat or a sleeve,** and let go. The crows tell seven kinds of fling apart: a twitch, a
  droop, a boing, a lash, a wave, a shake and a spin. Each speech bubble has a sketch of that crow's
  version, unless the window is too small.
- **Pull or tap the bunting** to bounce the crows, even while they perform.
- **The buttons** do four ready-made flings and a pluck, work from a keyboard, and turn the sound off.
  Buttons for the other three kinds appear above the bar while a keyboard is in use.
- **The Scrapbook** collects the crows' seventeen rumors, and has an Encore button for each.

It's written in Stet, whose pages are experimental. It has only been tried in Chromium.

    stet run --watch    # serves it at http://127.0.0.1:8080, and needs Node 22.15 or later
    stet test           # the page's tests need Chromium, and --scripts needs Python 3 too
    stet prove
    stet release        # writes the site to site/dist

## A spin or a shake

- **A hand that doubles back three times or more** makes a spin or a shake, wherever it stops. Coming
  back by under 40 pixels, in a window of 1280 by 920, is only trembling, and doesn't count.
- **The line falls at three tenths.** Loops at least that broad for their length are a spin, whichever
  way each one turns, and flatter ones are a shake, at any slant. So an oval or a figure of eight
  that's 200 by 100 is a spin, and one that's 400 by 80 is a shake. Each trip there and back is
  measured by itself, and the longer ones count for more.
- **A single loop** that comes back to where it began is a spin if it's that broad, and not otherwise.
  Any other pull is a spin if it curls three quarters of a turn one way, and a shake if it has three
  sharp corners.

## Which flings the crows see

Each of these rules can lose some or all of a fling.

- **The busy critic reviews only the latest fling** of those that are made meanwhile.
- **The first finger has him.** While it rests on him, another's drag does nothing.
- **A click stops his lashing.** The crows copy the pause, and a long press leaves them no lashing.
- **Three seconds of pull are kept.** The crows leave out the start of a longer one, and tell its
  kind from the rest.

## How fast a rumor travels

- **At the leisurely pace,** each crow begins a second and three quarters after the one before.
- **Hot gossip** is a fling that gets its star while the bar says "Sold out". Each crow begins one
  second after the one before. The judging takes as long, the first crow begins at the same time, and
  each performs at its usual speed. The bubbles, sounds, cutting, twang and any ceremony come with
  their crows. A neighbor that's twanged while it's still performing carries on in the air.
- **Every other rumor is leisurely to its end,** even if the field sells out meanwhile. So is every
  encore. A reload empties the field, so rumors are leisurely again until it sells out.
- **Hot gossip never overtakes.** It can catch up with a leisurely rumor or an encore, and no crow
  takes two turns at once. So a crow that's still busy with the earlier one finishes that, and then
  begins straight away. In practice that's the last crow, for up to three quarters of a second.

## The scrapbook

- **The book** has a place for each of the seventeen rumors, grouped by kind, and says how to make
  each kind. An empty place gives away no words. Opening it lets go of whatever a pointer holds, and
  time stands still until it's closed.
- **A cutting** is pasted in when the last crow says its punch line. It has the review, the six
  remarks and their sketches, and keeps the first fling that earned it. It keeps its place and its
  encore even if that fling would now be called another kind.
- **A new fling** gets the first rumor of its kind that's neither in the book nor on its way. If
  there's none, it gets the one after that kind's latest in this visit, so they take turns. After
  four reviews, the hint suggests a kind with an empty place, while there is one.
- **An encore** is a cutting's rumor again, fitted to the present window. It earns no star, crowd or
  cutting, and doesn't change which rumor comes next. It waits until the critic is free and no fling
  is being made or is waiting. Only the latest waiting encore is kept, and the bar says that it's
  coming. Once it has begun, new flings wait for the critic as usual.
- **The book is saved** in the browser, though the crowd and the rating aren't. Tabs share it. A
  damaged cutting is left out, and can be earned again. If the browser won't save, the book works
  for this visit and says so.
- **Start afresh** asks first, and then empties the book and drops a waiting encore.
- **Full storage has three limits.** An unsaved cutting outlives another tab's Start afresh. The
  warning can linger after another tab has saved that cutting. And a refused seventeenth cutting isn't
  offered to the browser again.
- **His Lifetime Achievement Award** is one star, which he wears whenever the book is full. The crows
  hold a ceremony after the finale of the rumor that filled it.

## The rules that it keeps

The proofs cover the simulation, whatever presses, moves, lifts, buttons, resizes, saved books and
ticks it's given, and in any order. That the browser's events and frames reach it, and all the
drawing, are only tested. So is that it never panics: a proof covers only the calls that return, and
some indexes and sums are checked at run time.

Below, a tick is a 120th of a second, and a unit is a ninth of a tile, or one pixel in a window of
1280 by 920. A show is one rumor's trip along the bunting.

**He always wobbles back, with every tile in place.**

- Proved: he's held only while a pointer or a button's fling has him. Lifting that pointer, or
  lifting them all, lets him go, though a click leaves a button's fling running. That ends by itself
  within two seconds.
- Proved: once he's been left alone for five seconds of play, all his joints are still and exactly at
  home, and every tile is exactly where it began. That holds because the last tick puts the joints
  there. The build works out, tile by tile, that they begin where the pattern has them.
- Only tested: the springs have by then brought him to within a ninetieth of a tile, so that he
  doesn't snap. Each letter of the pattern becomes a tile. And the page does lift the pointer for an
  interrupted touch, a release beyond the field, a mouse that opens the browser's menu, or a window
  that loses the focus, and when the book is opened. In a still hand he comes to rest within four
  seconds, or twelve if his hat is held lower than its home.

**The first crow performs your exact fling.**

- Proved: a fling is recorded as his pose at each tick, in order. That's the last three seconds of the
  pull, and then a second and a half of lashing unless he's pulled again. A pause in the pull is cut
  to a fifth of a second. Once three seconds are recorded, a hand that only trembles, within 11
  units, pushes out no more of the pull.
- Proved: a finished recording goes to the critic, unless the pull stayed under 12 units from home.
  While it waits there, only a newer fling can displace it.
- Proved: a show is made of that very recording, and isn't altered or dropped until the last crow has
  finished. The first crow strikes every pose of it, in order and one to a tick, and is on the
  bunting for its whole turn.
- Only tested: that he follows the hand or the button, and that a flick takes him at least four fifths
  of the way, even between two frames. That a pose is his hat, sleeves and chest, each to the nearest
  unit, and that a crow is drawn in its pose. And that the critic always finishes flying down, which
  a waiting fling or encore depends on.

**Each impression recognizably comes from the one before.**

- Proved: whatever a crow performs overdoes what the one before it performed at the same point in
  its turn, from one second to a second and three quarters earlier. Its head, wings and belly are
  each moved the same way, to within 18.5 degrees. Each goes further, unless it had hardly moved, and
  never more than twice as far, measured along its longer axis.
- Proved: each crow gets its whole turn, and never two at once, however the shows and encores
  overlap.
- Only tested: for the seven ready-made flings, the last impression is still like its own fling and
  unlike the other six, and each bubble's sketch is its own crow's version. Each face is ruder than
  the last, and no two rumors share a remark.

**Whirling or shaking him again and again is a spin or a shake.**

- Only tested: that and all the rest of how flings are sorted. The tests draw ovals, boxes, diamonds,
  arches and figures of eight from 120 to 1200 units long, at one to four laps a second, at any slant
  and either way round, with the hand stopping anywhere. They draw smaller ovals too, down to 55.
- Only the last three seconds count. So very slow trips, or loops that are followed by a long, slow
  haul, can be taken for a plain pull.

**Hot gossip is the same rumor, only sooner.**

- Proved: a fling is hot gossip if all 100 guests have landed when it gets its star, and only then.
  Each crow begins it a second after the one before, but one that's still busy with an earlier show
  begins as soon as it's free. In every other rumor, and every encore, the crows are a second and
  three quarters apart. No show changes pace.
- Proved: the pace changes neither the time from the star to the first crow's turn, nor the poses.
  The rules below, on which rumor a fling gets and what's pasted in, hold at both paces.
- Only tested: that the bar says "Sold out" just then, that a reload ends it, and that the bubbles,
  the twang and the ceremony come with their crows. So is that a fling gets the same words and
  cutting as in an empty field, and that the twang throws both neighbors at either pace, even close
  behind another twang.

**On the screen too, each crow goes further than the one before, with its face in view.**

All six impressions are drawn at one scale, which is a fifth of the scarecrow's if that fits. To
make room, the bunting is let down and hauled in from the sides, crows and all, until the show ends.
The speech bubbles stay where they are, and their tails follow.

- Only tested: for a straight pull that ends anywhere in a window of 260 to 2600 pixels each way,
  each crow reaches at least 15% further that way from its own feet than the one before. Every
  performer's face stays inside the window, in spins, encores and overlapping shows too. Both are
  tested at both paces. It's also only tested that every bubble is behind the performers, and that
  the review is whole and clear of the crowd in both of its places.
- These limits remain:
  - If the last crow still wouldn't fit, all six are scaled down together. In a window of 1280 by
    920, a haul to a corner is drawn at about an eighth. A huge spin, or a pull that goes on beyond
    the window, can be smaller still.
  - A crow that's thrown into the sky may leave the window, and so may one that you carry there by
    plucking the bunting.
  - Performers can flail across each other. On an upright phone, the others huddle for the finale.

**A click never costs you a fling.**

- Proved: pressing him, slipping under 12 pixels and letting go doesn't begin, end or displace any
  fling, or disturb a button's. At 12 pixels it does begin one.
- Proved: a fling button begins a fling, unless a hand or a button is really pulling him already.
- Proved: from one pull until the next, holding him still doesn't change which flings are reviewed,
  when, how long they are, or their pace. The proof covers an encore that's waiting already, but not
  one that's asked for meanwhile.
- Only tested: that a whole run of flings, by hand or by the buttons, gets the same reviews with
  clicks as without, and that the 12 pixels still count from the same place after a resize.
- A click does stop him. So the crows copy the pause that it puts in his lashing, the next pull finds
  him somewhere else, and another finger can't take him while he's held.

**A cutting keeps the first fling that earned it.**

- Proved: when the last crow begins a rumor that isn't in the book, the fling that it's performing is
  pasted in, unless it's an encore. Nothing else changes the book, apart from reading the saved one,
  which replaces it whole.
- Proved: a new fling gets a rumor of its own kind. That's the first which is neither in the book nor
  on its way, if there is one, and an encore doesn't count as on its way.
- Proved: the kind that's suggested has an empty place, and there's one until the book is full.
  There's a ceremony only while it's full.
- Proved: only Start afresh and saving a cutting write to the browser's storage, and Start afresh
  does so only after a yes.
- Proved: a saved cutting that passes the checks for damage is read back into its own place, whether
  its fling is of that kind by today's rule or by its turns alone, as older cuttings were sorted.
- Only tested: that two such older cuttings keep their very sketches and poses.
- Only tested: that saving a cutting never erases or replaces one that's saved already. So is the
  rest of saving: reloads, two tabs, full storage, and that a fling reads back exactly, or is left
  out if it's damaged.
- Only tested: that rumors take turns, that the hint shows the suggestion, that the ceremony comes
  once and on time, and that he wears the star.
- If two tabs earn the same cutting within a few milliseconds, the later one may keep it.

**An encore is the very rumor that earned its cutting, and never displaces a fling.**

- Proved: asking for one changes nothing but which encore is waiting, and that's always a cutting
  that's in the book. It's performed with that cutting's fling and rumor, and every show's poses
  depend on its fling and rumor alone.
- Proved: it begins as soon as the critic is free and no fling is being made or is waiting, and no
  sooner. It adds no review or cutting, and draws nobody to the crowd.
- Only tested: that the bubbles have the rumor's words, that it ends in a twang, that he stands
  still, and that it doesn't change whose turn it is among rumors that are all in the book.

**He can be grabbed where he's drawn, and the bar can always be reached.**

- Only tested: that a pinch undoes a zoom, however that came about, and that every canvas comes back
  from a graphics reset just as it was. The scripts in test/ try those in Chromium, with an emulated
  phone and a GPU in software. Neither has been tried on a real phone or GPU.

**The crowd** is proved never to outgrow the field's 100 seats. That it fills them is only tested, and
so are the single star, the last crow's twang, the plucking, the pointers and buttons, and that
the book, the buttons and the longest hints fit a window that's 320 pixels wide or more. So are that
neither he at rest nor the pumpkin covers a placard, and that a bubble's tail stays thick however
far its crow goes. Every rumor is tested to be whole in six small windows. In a smaller one, such as
320 by 480, bubbles can touch. The notes of a show are tested for range, but nobody has listened to
them, and neither the fanfare nor the sound's pause for the book is tested. Which bubbles are old
news is tested, but their gray has only been checked in pictures.

## Choices that the brief left open

- A downward pull is a droop only if it's shorter than about half his height, which is 220 pixels in
  a window of 1280 by 920. A longer one is a lash by the hat, or a wave by a sleeve.
- A press is a click until its pointer has moved 12 pixels across or up or down. A click holds him
  still while it lasts, but it takes a real pull to interrupt one of the buttons' flings, or to
  bring the critic down.
- Several rumors can be on the bunting at once. Once one is over and a newer one has begun, its
  bubbles turn gray as old news, but stay solid and easy to read.
- The critic's review goes above its scorecard, or below its pumpkin if an earlier rumor is still on
  the bunting. It's in front of the crowd and the scarecrow, but every bubble is behind the performers.
- The twang throws the last crow's two neighbors even while you hold the bunting. One that's in the
  air already, from a pluck or from the twang before, is sent back up as high.
- One pointer can hold the scarecrow while another holds the bunting. An interrupted touch, a right
  click, or switching to another window, lets go.
- The book and the bar can be zoomed in on. While the page is zoomed in, two fingers on the field pan
  it or pinch it out again, and one finger still plays. Once it's zoomed out, both fingers play.
- If the device asks for less motion, the glitter and the scenery keep still, and there are no sparks
  or fireworks. The ceremony has no confetti or flying, and the Scrapbook button lights up without
  hopping. The scarecrow and the crows still move.
- Time stands still while the tab is hidden. If the browser resets its graphics, everything is painted
  again, and play goes on.
- An encore has no scorecard or review bubble. It has begun once the critic sets off or warms up,
  which is 0.7 seconds before the first pose. A crowd that's there already joins in, as usual.
- He wears the star from the seventeenth punch line on, and it swells for the ceremony. That lasts
  nine seconds, stops no play, and is held only in the tab that earned it.
- Start afresh empties the book in every tab, apart from another tab's unsaved cuttings, but stops no
  show. A fling's rumor that's still on its way is pasted into the empty book.
- A cutting that the browser refused is offered to it again with each new one.
- A guest whose placard would be hidden has none, and its sign goes to a later guest.

## The code

In site/src, rules/ has the simulation, with no vars or views. Start at game.stet, which knows
which pointer has what, and festival.stet. Those two have most of the claims. There too,
puppeteer.stet turns presses and buttons into pulls, show.stet has the two paces, and staging.stet
fits a show into the window. manner.stet and trips.stet tell the kinds of fling apart. scrapbook.stet
is the book, and keepsake.stet is how a cutting is saved.
paint/ draws it all, starting at scene.stet. play.stet holds the game and passes it the browser's
events, shelf.stet keeps the book in the browser, and field.stet, gossip.stet, playbill.stet and
book.stet are the views.

The page uses Stet's look, icons and dialogs. It leaves out extra/gestures, which is for panning and
zooming, toasts and tooltips, since the speech bubbles stay up and sit behind the performers, tabs,
since the book should show all of its empty places together, and shortcuts, since the keyboard
already reaches every button.
