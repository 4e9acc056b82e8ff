# Reviews

## 2027-01-09, at db21211

Two bugs, both with the browser's Back button. Each was seen in the built site in Chromium 156, with
its usual back/forward cache. Each case starts in a new browser. Places are (column, row), counting
from 1, and scores are Red's and then Blue's.

### Bug 1. Back takes edits back on the Duel screen, and the next edit loses them

All in one tab:

1. Start a duel on the Cottage against "A friend". Copy a link to the picture, and erase (11, 4).
2. Open that link from the address bar, and press Cancel.
3. Edit (7, 17) and (13, 13), for 294 to 145.
4. Press Back.

**Right:** 294 to 145, with three edits. README.md says that nobody can take an edit back, and that
each tab has its own duel.

**Seen:** 240 to 197, with one edit, and no notice. Blue can make the second edit again. After
(26, 6), a reload and a new tab both show 240 to 224, without the other two edits.

A whole duel can go the same way, and a duel's link does it too:

1. Start a duel by link on the Cottage as Red, erase (11, 4), and copy the link.
2. Open that link in the same tab, and press "Play on against the Inker". After its edit, draw (18, 21)
   and let it answer, for 240 to 344 with four edits.
3. Press Back, and then Duel.

**Right:** that duel, at 240 to 344. **Seen:** the unedited Cottage, at 180 to 262. A reload now would
bring the duel back. But erase (22, 1) first, and it's replaced without a question, in this tab's save
and in the one that new tabs open.

### Bug 2. Back drops the steps of Undo, so a cleared drawing can't be got back in that tab

All in one tab:

1. Copy a link to the picture, and open it from the address bar.
2. Press Draw and Clear, and draw one stroke along all of row 11, for Red 476, Blue 280.
3. Press Clear, as if by mistake. Press Back, and then Draw.

**Right:** Undo brings back the wall. README.md says that the last 200 steps are kept, and that a tab
only loses them when another tab draws, or they're damaged or don't fit.

**Seen:** the sheet is blank and Undo is disabled, even after a reload. A new tab can still undo, but
only until the first tab draws a stroke. Then a new tab's Undo stops at the blank sheet too.

### For the owner to decide

README.md allows each of these, but each could hurt a player.

- **An older tab's edit replaces a newer duel without asking.** Start a duel by link and make an edit.
  Open its link in a second tab, play on there for a few edits, and close that tab. The first tab's Duel
  screen still has the unedited Cottage, and one edit there loses the duel that was played on. An older
  copy of the same duel likewise loses the later edits. Links usually open in new tabs, so this is easy
  to meet. Should that edit ask, or the tab catch up?
- **Your own link gives you your friend's bucket on a second device, for good.** Red erases (11, 4) and
  opens that link in another browser, which becomes Blue. The friend's answer then reads "You erased
  (7, 17)" and "Waiting for Red" there. Your own link makes you Blue after a damaged save, too.
- **A link can make your edits for you, without a word.** In a duel with two edits, Blue adds `001b021b`
  to the edits in the link. Red opens it at four edits and "Your turn", and is only told of the fourth.
  The ticket asked for such edits to be added. Should the page say when one of them is yours?
- **One changed digit can split a duel for good.** With `0a030610` changed to `0a030710`, Red takes in
  an edit that Blue never made. From then on, each side's true links only say that they differ at edit 2.
  You settled on no checksum for pictures, before a link's edits were permanent.

### Tried, with nothing found

- Fourteen pictures, each opened by link and played on to the end: blank, solid, a checkerboard, a long
  winding passage, dots, buckets side by side, and noise. Each score that was read, each side's best
  leak and each of the Inker's edits matched a separately written model. The duel by link never changed.
- The Master's first edit on three of those took under 3 seconds.
- Back on a duel by link, two tabs opening links at once, and a frozen tab while another draws.
- Storage that's really full, and storage that's blocked. Links with punctuation or another query added.
- A double click on Hide, a held Enter on Hide and on playing on, and Ctrl+Z under a dialog.
- Playing on by touch at six sizes from 320 by 568, a list of 500 duels, and the site in a subfolder.

No other browser was tried.

## 2027-01-09, at c0f6764

A second review of the same code, which looked where the first didn't. It found one small bug. The two
above are still unfixed, and both are worse. All of this was seen in the built site in Chromium, with
touch as Chromium emulates it. Places and scores are as above.

### Bug 3. On an upright phone, aiming moves the sheet, so a second tap on the same spot can miss

1. In a new browser with touch, at 390 by 844, start a duel by link on the Cottage as Red.
2. Tap (11, 4), one CSS pixel below its top edge. The page offers "Erase (11, 4)".
3. Tap exactly the same spot on the screen.

**Right:** (11, 4) is erased, for 240 to 197. README.md and "How to play" say that one tap aims and a
second edits.

**Seen:** the first tap moves the whole sheet down by 1.9 CSS pixels, of the 13 in a row. So the second
makes no edit, and aims at (11, 3) instead. A third tap there draws (11, 3), for 179 to 262, and that
can't be taken back. The page does preview the wrong edit first.

The Duel screen does the same, and at 360 by 640, 430 by 932 and 768 by 1024 too. A tap in the middle
of the pixel works, and at 844 by 390 the sheet stays still.

### For the owner to decide

README.md allows the first two, and doesn't rule out the others.

- **A crash can split a duel by link for good.** Start one as Red and restart the browser. Erase (11, 4),
  send the link, and kill the browser three seconds later. It reopens at "Your turn" with no edit and no
  notice. Erase (22, 1) this time, and each side's links then only say that they differ at edit 1, with
  both sides waiting. README.md says that a crash may lose a minute of saves, but not that it can cost
  the whole duel. Should there be a way to accept the friend's version?
- **A sleeping tab's computer can replace a finished duel, with no edit of yours.** Erase (11, 4) against
  the Inker, and have the browser freeze that tab before it answers. Finish the duel in a second tab, and
  close that. Look at the first tab again. A new tab now opens 240 to 344 with two edits, and the finished
  duel is gone. An unfinished duel on another picture was kept, as README.md says.
- **New duel can end a duel that you can't see, with no warning.** Make an edit against the Inker, go to
  By link, press New duel, choose "Inker" and press Start. The unfinished duel is gone. The same dialog
  warns of that when a picture's link opens it, and playing on asks first.
- **"Start from the duel's picture" ignores a duel by link.** Start one on the Cat, press Draw and then
  that button. It takes the Duel screen's Cottage. Undo brings the drawing back.
- **The leaks come back on at each reload.** Opening a link loads the page too, so someone who finds them
  by eye is shown the best ones on each turn of a duel by link.
- **With forced colors, as in Windows' high contrast, the edits left don't show.** Nor do the score's bar
  and the legend's marks, and the list's rows lose the color that says whose they are.

### Tried, with nothing found

- Twenty-four whole duels with random edits, on the four pictures and twenty random ones, against a
  separately written model. It agreed with 3,411 marks read from the canvas, each of 377 rows' gain and
  area, the account of the edits, the deciding edit, the race's first 21 ticks and the fairest delay.
- 150 odd duel links: numbers past 2^53 and 2^63, signs, empty parts, broken escapes and other scripts.
- A whole duel by link with a new tab for each link, a restart of the browser, and a copied tab. On plain
  http, the link still reached the clipboard.
- On Draw: a stroke that leaves the sheet, two mouse buttons at once, quick clicks on Undo, and Ctrl+Z
  with Caps Lock, a Russian layout or nothing focused. A held Enter on the buttons that edit or start.
- Each screen, New duel and How to play at 25 sizes, where no control was covered. With a desktop's
  scrollbar, three of those sizes scroll sideways by 5 pixels or less. Also an edit while zoomed in, and
  a list of 91 duels by keyboard and with larger or smaller fonts.
- With the processor six times slower: 100 shuffles, three mazes, and a long scribble after 193 steps.
  No shuffle or maze took a second, and the scribble took 25 ms a move.

No other browser and no real phone was tried.
