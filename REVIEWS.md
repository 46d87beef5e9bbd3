# Reviews

The three bugs below have been fixed, and so have the double-click on Hint and the second tap on
Restart. The owner has let the other choices stand, as README.md gives them.

## 2027-01-09, at bebb3cf

One bug was found. Spaces are named as the page reads them out.

### Bug: a right-click or a hold on a tall stack takes back the stone behind it

- **Input.** In The Deep Channel, at 1280 by 760 with nothing saved, throw the boulder and then a
  cobble at 2 across, row 4. Throw the other cobble at 2 across, row 3. They read +25 and +6.
  Right-click the side of the cobble that's on the boulder, just under its "+25", at pixel (352, 290).
- **Right answer.** That cobble goes back, leaving +17 in row 4 and +7 in row 3. It's the stone under
  the pointer, "How to play" says "Right-click it", and the ticket says that no other stone moves.
- **What it did.** It took the cobble in row 3, which is mostly hidden, and left +26 and −2. The news
  was "The cobble is back on the sandbank.", just as for the right one. Undo doesn't bring it back,
  but takes off the next stone, and the loss lasts through a reload.
- **How widely.** It happens from y = 276 to 304, which is all of that cobble's side and the lower half
  of its number. A finger held there does the same on a phone that's on its side (844 by 390). With
  nothing in row 3, the right-click says "There's no stone there." One rock can be tall enough: with
  a cobble in row 3 and only the boulder in row 4, a right-click on the upper part of the boulder's
  top, at (352, 283), takes the cobble. A hold on a +20 stack's number was right at 360 by 640.

### For the owner to decide

README.md gives each of these as a choice. Each was seen, and could cost a player something.

- **The hint calls a game lost that taking one stone back would save.** In the ticket's case 1 it says
  "This can't be won now. Go back 2 moves.", which undoes a good throw. The ticket expects those
  words, but nothing tells the player of the cheaper way.
- **A stone that nobody stepped on can be refused.** In The Far Pile, throw cobbles at 10 across, row 4
  and at 4 across, row 1, and call, so that Uncle crosses. The first cobble lies sunk at 8 across,
  row 4, and can't be taken back: "Its throw raised the tide that held Mom back." That's the early bad
  throw that the ticket is about.
- **Undo doesn't reverse taking a stone back.** After a slip, the player has to remember the throw and
  make it again, and pressing Undo loses another move.
- **Taking back the only stone and reloading clears the help.** In First Stones, throw a cobble at
  4 across, row 4, have a move shown, take the cobble back and reload. The same throws then win "right
  on par". Restart allows as much.
- **With storage full, a game is lost without a word.** Play goes on, and a reload opens it afresh.

### What was tried

- 187 random games on the built site in Chromium, in charted and wild estuaries, by mouse at 1280 by
  760 and by touch at 360 by 640. They mixed throws, calls, Undo, hints, reloads and about 950 tries at
  taking a stone back, each aimed at the middle of its space. After every step, the heights, piles,
  roster, result and stored moves matched a model that was written for this review. So did 476 hints
  with two rocks or fewer left, against trying every move.
- Holds at eleven window sizes, just under and over a second, straying, with a second finger, during a
  move and on the hint's flag. A long right-click, and one with Control or Shift. Delete with nothing
  focused, during a move and under a dialog. Taking a stone back after undoing a win.
- Wins in two tabs, full storage, a hint whose download fails and is asked for again, and odd addresses.
- Not tried: a pen, a real phone, the sound, or any browser but Chromium.

## 2027-01-09, a second look, at 65ac4af

Two more bugs were found, and neither loses anything for good. The code is as it was for the review
above, so that one's bug still stands.

### Bug: a double-click on a result's button, or in the list of estuaries, also throws a rock

- **Input.** At 1280 by 760 with a mouse and nothing saved, win First Stones with cobbles at 4 across
  and 8 across, both in row 4. Double-click the middle of "Next estuary", at pixel (689, 404).
- **Right answer.** Heavy Going opens at "Tide 0". The player hasn't seen it yet, let alone aimed. The
  page already takes a double-click on the water as one throw, and drops a second click that lands on
  a button.
- **What it did.** It opened Heavy Going and threw a boulder, aimed at 7 across, row 5. It's "Tide 1",
  the throw is kept, and Hint says "This can't be won now. Go back 1 move." Undo mends it, if the
  player knows to.
- **Go back does it too.** In First Stones, throw all four cobbles at 1 across, row 1, and call.
  Double-click "Go back". That should leave "Tide 2" and a game that can be won. It left "Tide 3",
  with a new cobble at 6 across, row 5, and the game lost again.
- **How widely.** Both happen with 60, 150 or 300 ms between the clicks. A rock was also thrown by a
  double-click on "Try again", and on "6. Fool's Sand" in the list.

### Bug: a space can have no ring, though a stone there takes the walker all the way across

- **Input.** Open Fool's Sand with nothing saved. Pick Mom and the cobble, and point at 6 across,
  row 5, or at 6 across, row 6.
- **Right answer.** Both have a solid ring. "How to play" says "The rings show where a stone would take
  someone farther", and README.md says much the same. Mom can get no farther than 6 across, and a
  cobble in either space takes her to the shore.
- **What it did.** Neither has a ring, while the preview for each says "Mom and Uncle could then cross."
  A throw at the first bore that out.
- **How widely.** It happens to Pip too, at the start of `?wild=20270120`. A cobble at 2 across, row 4
  would take Pip on to the old slab at 4 across, but has no ring.

### For the owner to decide

- **A double-click on Hint costs two stars.** With 150 ms between the clicks, the answer has come, so
  the second one is "Show a move" and the game is helped. Only a fresh start clears that.
- **On a phone, Restart lies under the list of estuaries, and doesn't ask.** At 844 by 390, with three
  throws kept in Fool's Sand, open the list from First Stones. Tap Fool's Sand at (726, 299), and again
  0.6 seconds later: that game is gone for good. A quicker second tap is dropped.

### What was tried

- 6,601 hints on the built site in Chromium, in charted and wild estuaries, of which 5,219 had three to
  nine rocks left. A full search that was written for this review found no shorter win than a hint
  gave, and no win in a game that it called lost. It also agrees with all nine charted pars.
- 478 routes as they're drawn, against the strides and the tide. 150 wild estuaries, each at one of
  eight upright sizes from 360 by 640, needed no scrolling.
- Enter held on Hint, on Call and on the last throw. Shortcuts under each dialog, and H and U pressed
  100 times in a row. Back and Forward during a move, and coming back from another page.
- Playing 23 estuaries, storage that's blocked, and a hint's download that's cut short or is the wrong
  file. Aiming on a scrolled page, turning the screen during a throw, reduced motion, the list in dark
  mode, and today's estuary on both sides of the date line.
- Not tried: a pen, a real phone, a screen reader, the sound, or any browser but Chromium.
