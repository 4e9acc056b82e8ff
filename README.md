# One Missing Pixel

One Missing Pixel is a short duel in a web page, in which two paint buckets fight over a drawing. It's
for anyone who has flooded a drawing by accident. You can play against a computer, or against a friend
who's beside you or far away.

**Red** pours first, but only spreads through edges. **Blue** pours later, but slips through corners too.
The players take turns to erase or draw one pixel, five times each. Then both paints race across the
picture, and whoever covers more of it wins.

## Play a duel

Run this in the project's folder, and open http://127.0.0.1:8080. The page is written in Stet, whose
pages are experimental, and it has only been tried in Chromium.

    stet run --watch

In a new browser you're Red, on the Cottage, against a computer called the Inker. The pale colors show
where the paints would go, and the score is 180 to 262. Scores are Red's and then Blue's, and places are
(column, row), counting from 1.

Beside the sheet is a list of leaks, which are single pixels that connect large areas. On each turn,
press the row marked **A**, and then the button that appears above the list. The duel goes like this:

| You press | The score | The Inker answers | The score |
|-|-|-|-|
| Erase (11, 4) | 240 to 197 | It erases (7, 17) | 240 to 344 |
| Draw (18, 21) | 240 to 125 | It erases (18, 14) | 240 to 344 |
| Draw (9, 23) | 240 to 213 | It erases (4, 23) | 240 to 344 |
| Erase (1, 23) | 257 to 213 | It draws (1, 12) | 211 to 373 |
| Erase (22, 1) | 238 to 373 | It draws (11, 6) | 180 to 436, after the race |

The page says "The Inker wins by 256 pixels", so the biggest leak isn't always the best edit. You can
aim at any other pixel to see what changing it would do, and click to change it. **New duel** has more
pictures and opponents, and **Draw** is for a picture of your own.

That's all you need to play. The rest is for reference: [the rules and limits](#the-rules-and-limits),
[what's proved and tested](#whats-proved-and-whats-only-tested), and [the code](#the-code).

## The rules and limits

SPEC.md is the brief, and this is the only home of the rules.

### Edits

- Red edits first, and Blue last. Nobody can pass, take an edit back, or edit the three by three pad
  under a bucket.
- An edit changes one pixel, and fixes it and the eight around it. Otherwise any hole could be plugged
  from beside it. In trials between computers the last player then won 22 duels of 24, and with this rule
  Red won 22 of 40.
- On a touch screen, one tap aims and a second edits. With a keyboard, the arrows aim, Shift goes
  further, and Enter edits.
- In a window of 320 by 568 or more, aiming never moves or resizes the sheet, so two taps on one spot
  are on one pixel.
- A double click or tap only works the control that it began on.

**Limit:** Forced colors hide the edits left and the legend's marks.

### The race

- Paint moves a pixel a tick, and stops at ink or the other paint. The first to arrive gets a pixel, Red
  wins a dead heat, and a bucket always keeps its own pixel. Equal scores are a draw.
- A drop shows and counts from the start of its own tick, and swells during it.
- Once its winner is told, a duel shows its final fill, its score and the edit that decided it. You can
  then wind or replay the race. A reload runs the race again, and only tells the winner at its end.
- Each duel keeps its place in its race while another is shown.

### Leaks

- A bucket's *reach* is what it could paint alone. A *leak* is a pixel whose edit would change that by 12
  pixels or more, besides itself. An edit's *gain* is what it adds to a player's lead in the preview.
- Each leak that could be edited has one mark. That's a red square if its edit would gain Red 2 or more,
  a blue diamond if it would gain Blue that, and otherwise a gray dash. A mark goes by the gain and not by
  whose reach changes, since the other paint may get there first. Only a gray mark can read "Red is
  blocked by paint anyway", or Blue.
- The list gives letters to each side's best three leaks at most, best first. One row stands for pixels
  that open or shut much the same area. If that sounds good for the other side, the row reads "Turns the
  race Red's way", or Blue's.

**Limit:** You can turn the leaks off, but they're back on after a reload.

### New duels and computers

- New duel has four pictures, endless random ones and your drawing. The opponent is one of three
  computers, a friend at this screen, or a friend by link. On the By link screen it offers "By link" first.
- The Inker tries every allowed edit and makes the one that gains most, or on a tie the first in reading
  order. So does the Master on the duel's last edit. Before that, it plays a few promising edits out to
  the end. The Doodler picks one of those few at random.
- The header's link button copies an address that holds the whole picture. Opening it starts a duel on
  the Duel screen.

**Limit:** A picture's link has no checksum, so a changed digit may give another picture.

### Drawing

- On Draw you can drag the buckets, and choose how late Blue pours. With a keyboard, Enter starts and
  ends a stroke, and Escape or Ctrl+Z calls it off. A stroke that's left unfinished is kept.
- There are 200 steps of Undo and Redo. A stroke is one step, and so is a drag of the delay or each press
  of an arrow key on it.

**Limit:** "Start from the duel's picture" takes the Duel screen's, even straight after a duel by link.

### Duels by link

You make your edit, copy the link and send it. Your friend opens it, makes theirs, and sends one back. A
link holds the whole duel so far, so there's no server.

- Each Start makes a separate duel. Starting, opening or playing one leaves all the others alone, and
  the Duel screen's too.
- You edit only on your turns. A link is for the bucket whose turn it is, or after the last edit for
  Red. If its duel is new to this browser you hold that bucket, and otherwise you keep yours.
- A link that has all the known edits and more adds those. One that adds nothing, or that differs at
  some edit, says so and shows the duel as this browser knows it.
- A link is damaged if it's cut short, breaks the rules, or gives a known duel another picture. It says
  so, and changes nothing, not even the screen. Any other link brings back its duel's row if that's hidden.
- In one browser a duel only ever gains edits. So an edit, a start, a link or a Hide that the browser
  can't save is refused, with a notice.
- The list has "Your turn", then "Waiting", then the results. In each group, the duel that was last
  started, first opened or given an edit here comes first.

**Limits:**

- **Nothing stops a cheat with a second browser,** who can open a link there and edit for the other side,
  or try one edit after another.
- A link may add edits of yours, and doesn't say so.
- A browser forgets a duel if its data is cleared or that duel's save is damaged. In a browser that
  doesn't know the duel, a link opens it as a new one, so your own link gives you your friend's bucket.
- These links have no checksum either. A changed digit, or a different edit after a crash, can split a
  duel for good. The way out is a new duel.

### Playing on against the Inker

- "Play on against the Inker" is offered exactly while the duel by link that's shown is waiting for your
  friend.
- It begins a duel on the Duel screen from exactly the picture, the edits and the bucket that you had.
  The Inker takes the other bucket, and your friend's edits read as its own. From there it's an ordinary
  duel, with ten edits in all, so it goes ahead even if the browser can't save it.
- The duel by link doesn't change, and nor does its place in the list. No edit that's made against the
  Inker gets into it, or into a link to it.

### Saves, tabs and Back

The browser keeps your duels, your drawing and its steps. Each tab has its own duel on the Duel screen
and its own steps. A new tab starts from the duel that was *played last*, and from the steps of the tab
that drew last.

- A reload keeps this tab's duel and its steps. On the By link screen it stays on the duel or the list
  that's shown, and from any other screen it goes to Duel.
- Back and Forward give the duel, the drawing and the steps that a reload would. But a page that comes
  back with edits that there was no room to save keeps those.
- Tabs that show the same duel by link keep in step. On the Duel screen, if the duel played last is this
  tab's with further edits, the tab takes those up before anyone edits there, even if it was asleep. A
  click that was aimed at the older position makes no edit. If it's then the computer's turn, it waits a
  second longer, to let the other tab answer first.
- When one tab draws, the others that are open lose their steps, and a reload doesn't bring them back.
  Steps that are damaged, or that there's no room for, are dropped without a word, and the drawing is kept.

**Limits:**

- If the browser crashes, the last minute of saves may be lost.
- A browser has no lock on its storage, so two tabs that save within a few milliseconds can miss each
  other. On the Duel screen each tab then keeps its own duel. In a duel by link, if the older link was
  saved last, the other tab puts its edits back. If the two disagree on an edit or on the bucket, the
  later save stands.
- A reload straight after Back opens the screen that the later page was on. Nothing is lost.

### Ending an unfinished duel

A duel is *unfinished* if it has an edit and isn't over. A new duel on the Duel screen replaces both this
tab's and the one played last, and an edit there replaces the one played last. You're told first if that
would end an unfinished duel, and declining changes nothing.

- However it's opened, New duel says "Start ends your unfinished duel." exactly when Start would end
  one. It never does while "By link" is chosen.
- A picture's link still goes to the Duel screen, but opens New duel and changes nothing until Start. A
  computer whose turn it is goes on playing meanwhile.
- Playing on asks first, even if what it would end is a duel that you played on earlier. The question
  goes away if your friend's edit arrives in another tab.
- Your edit asks first if the duel played last is another unfinished one, and so do Swap buckets, Rematch
  and New picture on the Duel screen. An earlier state of this tab's duel isn't another duel. Once you've
  agreed, it only asks again if another tab has played since.
- A computer never asks, and never replaces another unfinished duel.

## What's proved, and what's only tested

What's proved holds for every picture and every order of edits. All the proofs have these gaps:

- None says what the page draws, or that a control uses the right rule on the right duel.
- None says that what should be saved is saved, or that it's up to date when it is.
- The flood and the computer's thinking are proved to end, and never to panic. The other claims are
  about calls that return, and none says how many milliseconds anything takes.
- The claims share the numbers 12, 2, 200, three and five with the code, so only the tests would notice a
  change to one.

Whatever isn't called proved below is only tested.

### Edits and computers

**Proved:** The order of turns, and what an edit changes and fixes, are as the rules say. An edit is refused
exactly when the duel is over, or the pixel is fixed or on a pad, and until the end some edit is always
allowed. Each computer chooses an allowed edit within 90 steps of thinking. The Inker chooses just as its
rule says, and so does the Master on the duel's last edit.

**Only tested:** Tests check that the page lets a computer take all its steps, its other choices, which
bucket it holds, and the reason that's given for a refusal. They try the pointer, touch, the keys and the
layout on phones, and aim at every pixel of the Cottage in eleven windows. A pen has no test, and nor has
a double tap, but for the rule that tells one. Both have only been tried as Chromium emulates them.

### The race

**Proved:** Each paint spreads in its own way, and gets just the pixels that the race's first rule gives it.
No other fill obeys those rules. So no paint is on ink or anywhere that's sealed off from its bucket, and no
pixel is left dry where a paint could flow in. A pixel has one owner at most, from its own tick on, and
never changes hands. The race ends with its last drop, on the preview's fill. Each score is the count of its
paint's pixels, whoever has more wins, and equal scores are a draw.

**Only tested:** The canvas's preview and final fill are read back in seven duels, and compared with a slow
model of the race at every pixel but the pads. The canvas and the figures are also read partway through two
races. The account of each edit's gain, and of the score without it, is only tested too, though picking
the deciding edit from those scores is proved.

### Leaks

**Proved:** A flagged leak is real and could be edited, and its area is exactly the pixels that it opens or
shuts. None is missed, and each has the one mark that its rule gives. Each row of the list is a marked leak
that gains its side what it says, and at least 2. If any leak gains a side that much, its first row gains
as much as any does. A side has three rows at most, best first, and no pixel is listed twice.

**Only tested:** Tests check which leaks get a side's second and third rows, each row's sentence, and
where a paint is said to be blocked.

### Pictures and drawing

**Proved:** A picture's code, which is what its link holds, gives back that picture. Text that doesn't
spell out both buckets, the delay and exactly one sheet of ink is refused, and no text makes reading it
panic. A drawing's code also gives back the ink that its buckets hide, and its duel and its link leave out
just that ink. Recording a changed drawing makes one step, which Undo takes back, and an unchanged one
makes none. A new step forgets Redo's steps, and of Undo's only the oldest, past 200. Undo and Redo cancel
each other.

**Only tested:** Tests check the random pictures, the drawing tools, what counts as one step, and a code's
way through the clipboard and the address. Random mixes of keys, the mouse and reloads are compared with
a model of the pencil.

### Duels by link, and playing on

**Proved:**

- A link's code gives back exactly its id, its picture and its edits, and is refused wherever it's cut
  short. No code makes reading it panic, or gives a duel that breaks the rules.
- The rules for which bucket a link gives, and for when you may edit, hold exactly. There's a link to send
  exactly when you're waiting, or hold Blue at the end.
- A link adds edits to a known duel, or brings back its row, exactly as the rules say. Unless it adds
  edits, it changes nothing else. The edit at which it's said to differ is the first that does.
- A save gives back its duel, and keeps the picture, your bucket and every edit of the last save that was
  found. Start never saves over a duel that was found.
- The list has each duel that isn't hidden, once, in its groups.
- Starting or opening a duel by link never begins one on the Duel screen, and playing on hands that screen
  just what its rule says. Neither playing on nor an edit on the Duel screen saves a duel by link. Your edit
  never goes to both kinds of duel, and only goes to a duel by link that's shown.

**Only tested:** Tests check that the last save is found, that a save that fails changes nothing, and that
a link whose edits break the rules is refused whole. They check what the page says of each link, the order
within each group, where playing on is offered, and that the Duel screen then shows and saves its duel.
Random links, edits and reloads in two tabs are compared with a model.

### Saves, tabs and Back

**Proved:** The Duel screen's save gives back its duel and its players. However damaged its edits are,
replaying them never panics or breaks the rules. A reload chooses a duel with the picture, the players and
all the edits that this tab saved last, and with any that the duel played last has added to those. A tab
that catches up, or comes back by Back or Forward, chooses in the same way. If the drawing hasn't changed
since this tab saved its steps, a reload chooses all of those. It never chooses steps that led to some
other drawing.

**Only tested:** Tests check that saves get through the browser's storage, that old links and saves still
open, and that a drawing outlasts steps that are damaged or don't fit. They check that a tab does catch up,
even after it was frozen, and that an older aim makes no edit. Random play and drawing in several tabs are
compared with models, and after Back or Forward with a fresh load.

### Ending an unfinished duel

**Proved:** Anything that saves a duel as the one played last first makes a check that finds nothing at
stake, or has your yes, or is Start under its warning. A picture's link and playing on only go ahead
unasked after such a check, and a computer never asks. The check finds another duel at stake whenever that
one is unfinished and this tab's doesn't have its picture, its players and all of its edits. It never does
for one with no edit, a finished one, or an earlier state of this tab's.

**Only tested:** That nothing costs you an unfinished duel untold is only partly proved. It's tests that
show that the check is given the newest save, and that this tab's own duel counts too. They also check when
each question and the warning show, what they say, and that declining changes nothing.

### Checked as it runs

The page would panic if a picture in the gallery, or the first drawing, didn't have both buckets and have
them apart. So it would if a preview, a mark or the account of the edits changed a pad.

## The code

    stet prove --thorough             # proves the claims
    stet test --thorough --scripts    # runs every test, and needs Chromium and Python 3
    stet release                      # writes the site to site/dist, which works in any folder

| In site/src | What's there |
|-|-|
| app.stet | It has the page's frame, and the claims that cover the whole page. |
| rules/ | This is the game, with no vars or views. Start at drops, which states the fill's rules, and then read flood, leaks and duel. The marks come from survey, the list from tips, and the computer's edits from rival and search. Duels by link are in link and link_duel, and Undo and Redo in steps. one_fill and the files that end in _proof hold only proofs. |
| board/ | It draws a scene on a canvas. |
| duel/ | game has the duel that's shown, and the race, the panels and New duel's setup are beside it. home has this tab's duel on the Duel screen, and last_played the one that a new tab opens. consent asks before an edit replaces that, and computer plays the computer's turns. |
| by_link/ | shelf keeps the duels by link. Beside it are their list, and the buttons that copy a link and play on. |
| studio/ | This is the Draw screen, and sketchbook keeps its drawing. |
| screens.stet | It knows which screen is shown. |
| sharing.stet, copier.stet | They make links, open them and copy them. |
| comeback.stet | It tells when a tab wakes, or Back or Forward brings the page back. |
| clicks.stet | It keeps a double click from working a second control. |
| help.stet, wordmark.stet | They draw "How to play" and the page's title. |
| testing/ | It has the page tests' helpers, in which places count from 1. Drawings and duels for any test are in rules/sketches.tests. |

A file's tests are beside it, in its .tests file. The scripts in test/ are for what a page test can't do:
keep a page for Back, freeze a tab, or aim at every pixel.

The page uses Stet's look, dialog, tabs, toasts, tooltips, shortcuts and icons. Three other parts might
have fitted. extra/zoomable takes drags and the arrow keys for panning, and here those aim and draw.
extra/data_table is for rows to sort and filter, and the leaks, the edits and the duels by link are
lists with no columns, whose order is their meaning. extra/undo keeps its steps private, and here they
have to be saved.
