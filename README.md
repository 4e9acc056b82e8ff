# One Missing Pixel

Two paint buckets fight over a drawing. **Red** pours first, but only spreads through edges. **Blue**
pours later, but slips through corners too. The players take turns to erase or draw one pixel, five
times each. Then both paints race across the picture, and whoever covers more of it wins.

    stet run --watch    # serves it at http://127.0.0.1:8080
    stet release        # writes the site to site/dist, which works in any folder

It's written in Stet, whose pages are experimental. It has only been tried in Chromium.

## How to use it

- **Aim** at a pixel to see what changing it would do, and **click** to change it. On a touch screen,
  tap once to aim and again to edit. With a keyboard, use the arrows (Shift goes further) and Enter.
- **Leaks** are the single pixels that connect large areas. Each has one mark: a red square if its
  edit would gain Red 2 or more, a blue diamond if it would gain Blue that, and a gray dash if neither
  would. An edit's *gain* is what it adds to a player's lead in the preview. The best leaks have
  letters. You can turn them all off.
- **New duel** has four pictures, endless random ones, three computer opponents, and play for two on
  one screen or by link.
- **By link** keeps your duels with friends who aren't here. Make your edit, copy the link for your
  friend and send it. They open it, make theirs, and send one back. A link holds the whole duel so far,
  so there's no server. **Nothing stops a cheat with a second browser,** who can open a link there and
  edit for the other side, or try one edit after another. If your friend goes quiet, **Play on against
  the Inker** carries the duel on without them, on the Duel screen.
- **Draw** is for your own picture. Drag the buckets, and choose how late Blue pours. The link button
  copies an address that holds the whole picture. With a keyboard, Enter starts and ends a stroke, and
  Escape or Ctrl+Z calls it off. A stroke that's left unfinished is kept.
- After the race you can wind it back and forth, and see which edit decided it.

The browser keeps your duels and your drawing. Each tab has its own duel on the Duel screen, and a new
tab starts from the one that was played last. A picture's link replaces both of those. So if either has
an edit and isn't over, the link opens the New duel dialog, and changes nothing until you press Start.
A computer whose turn it is goes on playing. After Back or Forward, the Duel screen has the duel that a
reload would give, unless the page that comes back has edits that there was no room to save. It keeps those.

The drawing's last 200 steps of Undo and Redo are kept too. A stroke is one step, and so is a drag of
the delay or each press of an arrow key on it. When one tab draws, the others that are open lose their
steps, and a reload doesn't bring them back. A new tab takes up those of the tab that drew last. Steps
that are damaged, or that there's no room for, are dropped without a word, and the drawing is kept. After
Back or Forward, the drawing and its steps are those that a reload would have given.

If the browser crashes, the last minute of saves may be lost. Duels by link are kept only in the
browser, so clearing its data forgets them. A link then opens its duel as a new one, and so it does if
that duel's save has been damaged.

### Limits

- Your own link gives you your friend's bucket in a browser that doesn't know the duel.
- A changed digit, or a different edit after a crash, can split a duel by link for good. The way out is
  a new duel.
- Forced colors hide the edits left and the legend's marks.
- A link may add edits of yours, and doesn't say so.
- "Start from the duel's picture" takes the Duel screen's, even straight after a duel by link.
- The leaks are back on after a reload.
- A reload straight after Back opens the screen that the later page was on. Nothing is lost.

## The rules that it keeps

The brief is SPEC.md. These choices were made where it's silent:

- **An edit fixes the eight pixels around it too.** Without that, any hole can be plugged from beside
  it. In trial duels between computers each edit then canceled the one before, and the last player
  won 22 of 24. With it, Red won 22 of 40 between two Masters on random pictures.
- Red edits first, and Blue last. Nobody can pass, take an edit back, or edit the three by three pad
  under a bucket.
- Paint moves a pixel a tick, and stops at ink or the other paint. Red wins a dead heat, and a bucket
  always keeps its own pixel.
- While the race runs, a drop shows and counts from the start of its own tick, and swells during it.
- Once its winner is told, a duel shows its final fill and score until you wind or replay the race. A
  reload runs the race again, and only tells the winner at its end.
- If the duel that was played last is this tab's with further edits, the tab takes those up by itself,
  before anyone edits there, even if it was asleep. A click that was aimed at the older position makes
  no edit. If it's then the computer's turn, it waits a second longer, to let the other tab answer first.
- Otherwise, if your edit would replace another unfinished duel as the one played last, it asks first.
  So do Swap buckets, Rematch and New picture on the Duel screen. Declining changes nothing. Once you've
  agreed, it only asks again if another tab has played since. An earlier state of this tab's duel isn't
  another duel. A computer never asks, and never replaces another unfinished duel.
- However it's opened, the New duel dialog says "Start ends your unfinished duel." exactly when Start
  would end one, this tab's or the one played last. It never does while "By link" is chosen.
- In a window of 320 by 568 or more, aiming never moves or resizes the sheet. So two taps on one spot
  aim at a pixel and then edit it, if that's allowed.
- A double click or tap only works the control that it began on.
- A bucket's *reach* is what it could paint alone, and a leak changes that by 12 pixels or more,
  besides its own. The other paint may still get there first, so a mark goes by its edit's gain, and
  not by whose reach changes. Only a gray mark can read "Red is blocked by paint anyway", or Blue.
- The list gives each side its best three leaks at most, and one row stands for pixels that open or
  shut much the same area. If what a leak opens or shuts sounds good for the other side, its row reads
  "Turns the race Red's way", or Blue's.
- The Inker tries every allowed edit and makes the one that gains most, or on a tie the first in reading
  order. So does the Master on the duel's last edit. Before that, it plays a few promising edits out to
  the end. The Doodler picks one of those few at random.

### Duels by link

- Each Start makes a separate duel. Starting, opening or playing one leaves all the others alone, and
  the Duel screen's too. Only playing on, below, replaces that.
- You edit only on your turns. A link is for the bucket whose turn it is, or after the last edit for
  Red. If its duel is new to this browser you hold that bucket, and otherwise you keep yours.
- A link that has all the known edits and more adds those, whoever made them. One that adds nothing, or
  that differs at some edit, says so and shows the duel as this browser knows it.
- A link is damaged if it's cut short, breaks the rules, or gives a known duel another picture. It says
  so, and changes nothing: not the screen, and not whether a row is hidden.
- In one browser a duel only ever gains edits, and your bucket never changes. So an edit, a start or a
  link that the browser can't save is refused, with a notice.
- The list has "Your turn", then "Waiting", then the results. In each group, the duel that was last
  started, first opened or given an edit here comes first. A hidden row is back when a link to its duel
  is next opened, even one that adds nothing or differs.
- A reload stays on the duel or the list that's shown, and tabs that show the same duel keep in step.
  A picture's link goes to the Duel screen.
- Each duel keeps its place in its race while another is shown.
- On the By link screen, New duel offers "By link" first.

### Playing on against the Inker

- It's offered exactly while the duel by link that's shown is waiting for your friend.
- It begins a duel on the Duel screen from exactly the picture, the edits and the bucket that you had.
  The Inker takes the other bucket, and your friend's edits read as its own. From there it's an ordinary
  duel, with ten edits in all. So it goes ahead even if the browser can't save it.
- The duel by link doesn't change, and nor does its place in the list. No edit that's made against the
  Inker gets into it, or into a link to it.
- A duel by link never costs you another duel. So if playing on would replace an unfinished one, this
  tab's or the one played last, it asks first and changes nothing until you agree. That includes a duel
  that you played on earlier. The question goes away if your friend's edit arrives in another tab.

### Proved

These hold for every picture and every order of edits. "Where the proofs stop", below, has the gaps
that they share.

**The fill**

- No paint is ever on ink. Each painted pixel is its bucket's own, or was painted a tick after a
  neighbor of the same color, by that color's rule. So no paint gets anywhere that's sealed off from
  its bucket.
- The fill is complete: no clear pixel is left dry where a paint beside it could flow in.
- The paint that arrives first gets a pixel, and Red wins a dead heat. Only a bucket keeps its pixel
  without a race. No other fill obeys all these rules, so they settle each pixel's owner and its tick.
- In the race a pixel has its paint from its own tick on, and never before. It has one owner at most,
  and never changes hands. The race ends with its last drop, and every pixel then has the owner that
  the preview gives it.
- Each score is the count of its paint's pixels. Whoever has more wins, and equal scores are a draw.

**The leaks**

- A flagged leak is real: its edit would open at least 12 other pixels to a bucket, or shut it out of
  them. Its area is exactly those pixels. It's never fixed or on a pad.
- No leak is missed: each one that could be edited has a mark, and just one, even if it's a leak for
  both paints. The mark is a player's exactly when its edit would gain that player 2 or more.
- Each row of the list, and so each letter, is a marked leak that gains its side what it says, and at
  least 2. If any leak gains a side 2 or more, that side's first row gains as much as any does. A side
  has three rows at most, best first, and no pixel is listed twice.

**The turns**

- Red edits first and Blue last, five times each. An edit changes just its own pixel, and passes the
  turn. It's refused exactly when the duel is over, or the pixel is fixed or on a pad. No later edit is
  on or beside it. Until the duel is over, some edit is always allowed.
- Each computer finishes thinking within 90 steps, and chooses an allowed edit.
- No allowed edit gains more than the Inker's, and none before it in reading order gains as much. The
  same goes for the Master on the duel's last edit.

**Links and saves**

- A picture's code, which is what a link holds, gives back that picture. Text that doesn't spell out
  both buckets, the delay and exactly one sheet of ink is refused. There's no checksum, so a changed
  digit may give another picture.
- A drawing's code gives back all of it, even the ink that its buckets hide. Its duel and its link
  leave out just that ink.
- The Duel screen's save gives back its duel and its players.
- A reload chooses a duel with the picture, the players and all the edits that this tab saved last.
  If the duel played last is that one with further edits, it chooses those too. A tab that catches up,
  or comes back by Back or Forward, chooses in the same way. That it does catch up is only tested.
- A picture's link only begins a duel unasked after a check has found none unfinished.
- Anything that has the Duel screen save a duel as the one played last first makes a check that finds
  nothing at stake, or has your yes, or is Start under its warning. A computer never asks.
- The check finds another duel at stake whenever that one is unfinished and this tab's doesn't have its
  picture, its players and all of its edits. It never does for one with no edit, a finished one, or an
  earlier state of this tab's. That it's given the newest save is only tested.
- However damaged a picture's code or a save's edits are, reading them never panics, or gives a duel
  that breaks the rules.

**Duels by link**

- A link's code gives back exactly its id, its picture and its edits, and is refused wherever it's cut
  short. No code makes reading it panic, or gives a duel that breaks the rules. There's no checksum here
  either, so a changed digit may give another duel.
- A link is for the bucket whose turn it is, or after the last edit for Red. A duel that's made from it
  has that bucket. There's a link to send exactly when you're waiting, or hold Blue at the end.
- Your edit is allowed exactly when it's your turn and the pixel isn't fixed or on a pad.
- A link to a known duel adds edits exactly when it has the same picture, all the known edits and more.
  Otherwise it changes nothing but to bring back a hidden row, and with another picture not even that.
  The edit at which it's said to differ is the first that does.
- Saving a duel keeps the picture, your bucket and every edit of its last save, and Start never saves
  over another duel. A save gives back its duel. Finding the last save in the browser is only tested,
  and a damaged one counts as none.
- Starting a duel by link, or opening one, never begins a duel on the Duel screen.
- The list has each duel that isn't hidden, once, in its groups. That the latest comes first in each
  group is only tested.

**Playing on**

- Playing on hands the Duel screen exactly the picture, the edits and your bucket, with the Inker on the
  other bucket. That the Duel screen then shows and saves those is only tested.
- It only goes ahead unasked after a check has found no duel unfinished.
- Neither playing on nor an edit on the Duel screen, yours or a computer's, saves a duel by link. Your
  edit never goes to both kinds of duel, and only goes to a duel by link that's shown.

**Undo and Redo**

- Recording a changed drawing makes one step, which Undo takes back, and an unchanged one makes none.
  A new step forgets Redo's steps, and of Undo's only the oldest, past 200. Undo and Redo cancel each
  other.
- If the drawing hasn't changed since this tab last saved its steps, a reload chooses all of those,
  whatever another tab has saved. It never chooses steps that led to some other drawing.

### Where the proofs stop

- None says what the page draws, or that a control uses the right rule on the right duel.
- None says that what should be saved is saved, or that a tab's duel and its steps are up to date when
  it saves them.
- That nothing costs you an unfinished duel untold is only partly proved. The check, the yes or the
  warning comes first, but it's only tested that the check is of the duels at stake, that this tab's own
  counts too, and what the question and the warning say.
- A browser has no lock on its storage, so two tabs that save one duel by link within a few milliseconds
  can miss each other. If the older link was saved last, the other tab puts its edits back, which is
  tested. If the two disagree on an edit or on the bucket, the later save stands. The same goes for
  two edits on the Duel screen within a few milliseconds, though there each tab keeps its own.
- The flood and the computer's thinking are proved to end, and never to panic. The other claims are
  about calls that return. None says how many milliseconds anything takes.
- The computer's choice is proved for thinking that runs straight through. The page takes the same steps
  with pauses between them, and that it takes them all is only tested.
- The numbers 12, 2, 200, three and five are constants that the claims share with the code, so it's the
  tests that would notice a change to one.

### Only tested

Page tests run in Chromium. So do the scripts in test/, which need Python 3. They're for what a page
test can't do: keep a page for Back, freeze a tab, or aim at every pixel.

- That the canvas's final fill matches its preview. Both are read back in seven duels, at every pixel
  but the buckets' pads, and compared with a slow model of the race.
- That the canvas and the figures follow the race. One duel's figures are read at every tick and its
  canvas at four, and another's at three moments while it runs.
- The way a code gets through the address and the clipboard, and a save through the browser's storage.
  Also that old links and saves still open, and that a reload takes up the edits that another tab has
  added to the same duel.
- That Back and Forward give the duel, the drawing and the steps that a reload would. Random play and
  drawing, on three pages of one tab and in other tabs, are compared with a fresh load.
- That a tab takes up another's edits, even after it was frozen, and that an older aim makes no edit.
  Also when an edit or a rematch asks, and when New duel warns. Random edits, new duels and reloads in
  three tabs are compared with a model.
- That aiming doesn't move the sheet. Every pixel of the Cottage is aimed at in eleven windows, on a
  first turn and a last.
- When a picture's link asks first, what its dialog shows and focuses, and that it changes nothing until
  Start.
- That each duel by link is saved under a key of its own, that tabs keep in step, and that a save that
  fails changes nothing. Random links, edits and reloads in two tabs are compared with a model.
- That a link whose edits break the rules is refused whole, and what the page says of each link.
- Where "Play on against the Inker" is offered, that it's given the duel that's shown, and that the Duel
  screen then shows and saves that. Also its question, and that the link that's copied afterward is the
  same as before.
- That the sheet fits a phone that's held sideways, and the header an upright one. On both, a waiting
  duel shows all of its sheet and the button that copies its link.
- What counts as one step of Undo, that the page saves each one, and that a drawing outlasts steps
  that are damaged or don't fit. Random steps and reloads in two tabs are compared with a model.
- That the page lets the computer finish thinking and then makes its edit, and which allowed edit the
  Doodler chooses, or the Master before the duel's last.
- All else that the page shows and does: the marks, the result, the pointer, touch and the keys. That
  includes that a double click or a held key makes no extra edit, and that a double click doesn't wind
  the race. A pen has no test, and nor has a double tap, but for the rule that tells one. Both have
  only been tried as Chromium emulates them.
- Which leaks get a side's second and third rows, and each row's sentence. Also where a paint is
  said to be blocked, which is read at every leak of the four pictures.
- Which bucket the computer holds, and the reason that's given for refusing an edit.
- The random pictures and the drawing tools. Random mixes of keys, the mouse and reloads are compared
  with a model of the pencil.
- The account of each edit's gain, and of the score without it. Picking the deciding edit from those
  scores is proved.

### Checked as it runs

A slip in one of these would panic: that each picture in the gallery, and the first drawing, has both
buckets and has them apart, and that a preview, a mark or the account of the edits never changes
a pad.

To check it all, run `stet prove --thorough` and then `stet test --thorough --scripts`.

## The code

| In site/src | What's there |
|-|-|
| rules/ | The game, with no vars or views. Start at drops.stet, which states the paints' rules, then flood, leaks and duel. one_fill and the files that end in _proof hold only proofs. The marks come from survey, the list from tips, and the computer's edits from rival and search. link and link_duel have the rules of duels by link |
| board/ | Draws a scene on a canvas |
| duel/ | The duel that's shown, in game, with its race and its panels. The Duel screen's own is in home |
| by_link/ | Keeps the duels by link, in shelf, and has their list and the buttons that copy a link and play on |
| studio/ | The screen for drawing. Its Undo and Redo are in rules/steps |
| screens.stet, sharing.stet | Which screen is shown, and the links that are copied and opened |
| clicks.stet | Keeps a double click from working a second control |

It uses Stet's look, dialog, tabs, toasts, tooltips, shortcuts and icons. Three other parts might
have fitted. extra/zoomable takes drags and the arrow keys for panning, and here those aim and draw.
extra/data_table is for rows to sort and filter, and the leaks, the edits and the duels by link are
lists with no columns, whose order is their meaning. extra/undo keeps its steps private, and here they
have to be saved.
