# Reviews

## 2027-01-09, at db21211

Two bugs, both with the browser's Back button. Each was seen in the built site in Chromium 156, with
its usual back/forward cache. Each case starts in a new browser. Places are (column, row), counting
from 1, and scores are Red's and then Blue's.

### Bug 1. Back takes edits back on the Duel screen, and the next edit loses them

All in one tab:

1. Start a duel on the Cottage against "A friend". Copy a link to the picture, and erase (11, 4).
2. Open that link from the address bar, and press Cancel.
3. Edit (7, 17) and (13, 13), for 294 to 145.
4. Press Back.

**Right:** 294 to 145, with three edits. README.md says that nobody can take an edit back, and that
each tab has its own duel.

**Seen:** 240 to 197, with one edit, and no notice. Blue can make the second edit again. After
(26, 6), a reload and a new tab both show 240 to 224, without the other two edits.

A whole duel can go the same way, and a duel's link does it too:

1. Start a duel by link on the Cottage as Red, erase (11, 4), and copy the link.
2. Open that link in the same tab, and press "Play on against the Inker". After its edit, draw (18, 21)
   and let it answer, for 240 to 344 with four edits.
3. Press Back, and then Duel.

**Right:** that duel, at 240 to 344. **Seen:** the unedited Cottage, at 180 to 262. A reload now would
bring the duel back. But erase (22, 1) first, and it's replaced without a question, in this tab's save
and in the one that new tabs open.

### Bug 2. Back drops the steps of Undo, so a cleared drawing can't be got back in that tab

All in one tab:

1. Copy a link to the picture, and open it from the address bar.
2. Press Draw and Clear, and draw one stroke along all of row 11, for Red 476, Blue 280.
3. Press Clear, as if by mistake. Press Back, and then Draw.

**Right:** Undo brings back the wall. README.md says that the last 200 steps are kept, and that a tab
only loses them when another tab draws, or they're damaged or don't fit.

**Seen:** the sheet is blank and Undo is disabled, even after a reload. A new tab can still undo, but
only until the first tab draws a stroke. Then a new tab's Undo stops at the blank sheet too.

### For the owner to decide

README.md allows each of these, but each could hurt a player.

- **An older tab's edit replaces a newer duel without asking.** Start a duel by link and make an edit.
  Open its link in a second tab, play on there for a few edits, and close that tab. The first tab's Duel
  screen still has the unedited Cottage, and one edit there loses the duel that was played on. An older
  copy of the same duel likewise loses the later edits. Links usually open in new tabs, so this is easy
  to meet. Should that edit ask, or the tab catch up?
- **Your own link gives you your friend's bucket on a second device, for good.** Red erases (11, 4) and
  opens that link in another browser, which becomes Blue. The friend's answer then reads "You erased
  (7, 17)" and "Waiting for Red" there. Your own link makes you Blue after a damaged save, too.
- **A link can make your edits for you, without a word.** In a duel with two edits, Blue adds `001b021b`
  to the edits in the link. Red opens it at four edits and "Your turn", and is only told of the fourth.
  The ticket asked for such edits to be added. Should the page say when one of them is yours?
- **One changed digit can split a duel for good.** With `0a030610` changed to `0a030710`, Red takes in
  an edit that Blue never made. From then on, each side's true links only say that they differ at edit 2.
  You settled on no checksum for pictures, before a link's edits were permanent.

### Tried, with nothing found

- Fourteen pictures, each opened by link and played on to the end: blank, solid, a checkerboard, a long
  winding passage, dots, buckets side by side, and noise. Each score that was read, each side's best
  leak and each of the Inker's edits matched a separately written model. The duel by link never changed.
- The Master's first edit on three of those took under 3 seconds.
- Back on a duel by link, two tabs opening links at once, and a frozen tab while another draws.
- Storage that's really full, and storage that's blocked. Links with punctuation or another query added.
- A double click on Hide, a held Enter on Hide and on playing on, and Ctrl+Z under a dialog.
- Playing on by touch at six sizes from 320 by 568, a list of 500 duels, and the site in a subfolder.

No other browser was tried.
