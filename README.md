# One Missing Pixel

Two paint buckets fight over a drawing. **Red** pours first, but only spreads through edges. **Blue**
pours later, but slips through corners too. The players take turns to erase or draw one pixel, five
times each. Then both paints race across the picture, and whoever covers more of it wins.

    stet run --watch    # serves it at http://127.0.0.1:8080
    stet release        # writes the site to site/dist, which works in any folder

It's written in Stet, whose pages are experimental. It has only been tried in Chromium.

## How to use it

- **Aim** at a pixel to see what changing it would do, and **click** to change it. On a touch screen,
  tap once to aim and again to edit. With a keyboard, use the arrows (Shift goes further) and Enter.
- **Leaks** are the single pixels that connect large areas. Each has one mark: a red square if its
  edit would gain Red 2 or more, a blue diamond if it would gain Blue that, and a gray dash if neither
  would. An edit's *gain* is what it adds to a player's lead in the preview. The best leaks have
  letters. You can turn them all off.
- **New duel** has four pictures, endless random ones, three computer opponents and play for two.
- **Draw** is for your own picture. Drag the buckets, and choose how late Blue pours. The link button
  copies an address that holds the whole picture.
- After the race you can wind it back and forth, and see which edit decided it.

The browser keeps your duel and your drawing. Opening a picture's link replaces the duel.

## The rules that it keeps

The brief is SPEC.md. These choices were made where it's silent:

- **An edit fixes the eight pixels around it too.** Without that, any hole can be plugged from beside
  it. In trial duels between computers each edit then canceled the one before, and the last player
  won 22 of 24. With it, Red won 22 of 40 between two Masters on random pictures.
- Red edits first, and Blue last. Nobody can pass, take an edit back, or edit the three by three pad
  under a bucket.
- Paint moves a pixel a tick, and stops at ink or the other paint. Red wins a dead heat, and a bucket
  always keeps its own pixel.
- A bucket's *reach* is what it could paint alone, and a leak changes that by 12 pixels or more. The
  other paint may still get there first, so a mark goes by its edit's gain, and not by whose reach
  changes.
- The list gives each side its best three leaks at most, and one row stands for pixels that open or
  shut much the same area. If what a leak opens or shuts sounds good for the other side, its row reads
  "Turns the race Red's way", or Blue's.
- The Inker tries every allowed edit and makes the one that gains most, or on a tie the first in reading
  order. So does the Master on the duel's last edit. Before that, it plays a few promising edits out to
  the end. The Doodler picks one of those few at random.

### Proved

These hold for every picture and every order of edits, on any call that returns:

- No paint is ever on ink. Each painted pixel is its bucket's own, or was painted a tick after a
  neighbor of the same color, by that color's rule. So no paint gets anywhere that's sealed off from
  its bucket.
- The fill is complete: no clear pixel is left dry where a paint beside it could flow in.
- A pixel has one owner at most, and never changes hands during the race. At the last tick, every
  pixel has the owner that the preview gives it. Each score is the count of its paint's pixels.
- A flagged leak is real. Its area is exactly the other pixels whose reach it would change, where
  reach is defined by paths and not by the flood, and there are at least 12. It's never fixed or on a
  pad.
- Each leak that was found has one mark, even if it's a leak for both paints. The mark is a player's
  exactly when its edit would gain that player 2 or more.
- Each row of the list, and so each letter, is a marked leak that gains its side what it says, and at
  least 2. If any marked pixel gains a side 2 or more, that side's first row gains as much as any does.
  A side has three rows at most, best first, and no pixel is listed twice.
- An edit changes just its own pixel, and passes the turn. It's refused exactly when the duel is over,
  or the pixel is fixed or on a pad. No later edit is on or beside it.
- Once the Inker has finished thinking, the edit that it chooses is allowed, and no allowed edit gains
  more. The same goes for the Master on the duel's last edit.

### Only tested

- That the paint which arrives first gets a pixel, and that Red wins a dead heat. The flood is
  compared with a slow model on random pictures.
- That no leak is missed, by comparison with a flood for every pixel.
- All that the page shows and does: the canvas, the figures, the pointer, touch, the keys, saving and
  links. Page tests read these back in Chromium. A pen's input isn't tested.
- Which leaks get a side's second and third rows, and each row's sentence.
- That the page lets the computer finish thinking and then makes its edit, and how the Doodler and the
  Master choose their other edits.
- The random pictures, the drawing tools, and the account of each edit's gain.

To check it all, run `stet prove --thorough` and then `stet test --thorough --scripts`.

## The code

| In site/src | What's there |
|-|-|
| rules/ | The game, with no vars or views. Start at drops.stet, which states the paints' rules, then flood, leaks and duel. The marks come from survey, the list from tips, and the computer's edits from rival and search |
| board/ | Draws a scene on a canvas |
| duel/ | The duel's state, its race and its panels |
| studio/ | The screen for drawing |

It uses Stet's look, dialog, tabs, toasts, tooltips, shortcuts, icons and undo. Two other parts might
have fitted. extra/zoomable takes drags and the arrow keys for panning, and here those aim and draw.
extra/data_table is for rows to sort and filter, and the leaks and the edits are short lists whose
order is their meaning.
