// The Duel screen's duel, which is played against a computer or by two people at this screen.
import browser
import storage
import widgets/dialog
import ../by_link/shelf
import ../rules/duel { Duel }
import ../rules/gallery { Exhibit }
import ../rules/grid { Pixel }
import ../rules/rival { Thought }
import ./last_played
import ./saved { SavedDuel, read_stored, save_to_open }
import ./seats { Seats }

const own_key = "own_duel"

// Each tab keeps its own duel, apart from the one that was played last.
live own = storage.slot(own_key, SavedDuel {}, area: :session)
live other_tabs = storage.watch(last_played.storage_key, on.outside_change: _ = catch_up())
live resumed = save_to_open(@own.found, last_played.save)

pub var duel = @resumed?.resume() else Duel(Exhibit.cottage.picture())
pub var seats = @resumed?.seats else Seats {}
pub var computers_aim: Pixel? = none

// Whether the duel's last edit was taken up from a save, and not made on this page.
var is_following = false

// What the player is being asked about going on to.
var asked: (Duel, Seats)? = none

live shown = SavedDuel.of(@duel, @seats)

// The computer whose turn it is, if it's a computer's.
live computer = if @duel.turn() is some(paint) { @seats.computer(paint) } else { none }
pub live is_persons_turn = not @duel.is_over() and @computer is none
pub live has_question = @asked is not none

// Whether a new duel would end an unfinished one: this tab's, or the one played last. This and the
// next go by what the page has seen, so catch up before you act on their answer.
pub fn new_duel_would_end_unfinished() -> Bool {
  @duel.is_unfinished() or saving_would_end_unfinished()
}

// Whether saving this tab's duel as the one played last would replace another unfinished one.
fn saving_would_end_unfinished() -> Bool {
  last_played.save is some(other) and @shown.would_end(other)
}

// For claims: the page has caught up, and has since found that a new duel would end none.
pub spec fn is_clear_for_new_duel() -> Bool {
  catch_up called
    and after catch_up() returned _ { last new_duel_would_end_unfinished() returned false }
}

// The duel may already have edits. The caller sees to it that the player has been told of any
// unfinished duel that it ends.
pub fn begin(duel: Duel, seats: Seats) {
  take_as_own(duel, seats)
  last_played.replace_with(@shown)
}

// The player's edit.
pub fn play(pixel: Pixel) {
  // Even if this duel was played on from one by link, its edits stay here.
  claim shelf.save never called

  var next = copy @duel
  if next.play(pixel) { go_on_to(next, @seats) }
}

// Goes on from the duel that the player saw, and asks first if that would replace another.
pub fn go_on_to(duel: Duel, seats: Seats) {
  claim before begin(_, _) {
    last catch_up() returned false and last saving_would_end_unfinished() returned false
  }

  if catch_up() { return }
  if saving_would_end_unfinished() { @asked = (duel, seats) } else { begin(duel, seats) }
}

task ask {
  run while @has_question

  is_agreed = await dialog.confirm(
    "Replace your other duel?",
    detail: "The duel that you played last is another one, and it's unfinished. "
      + "A new tab opens the other duel, unless you replace it with this one.",
    accept: "Replace it",
    is_destructive: true,
  )
  (next, its_seats) = @asked.take() else return
  if is_agreed and not catch_up() { begin(next, its_seats) }
}

// A computer can't ask, so it leaves another unfinished duel as the one played last.
fn play_computers(pixel: Pixel) {
  claim shelf.save never called and dialog.confirm never called
  claim before begin(_, _) {
    last catch_up() returned false and last saving_would_end_unfinished() returned false
  }

  var next = copy @duel
  if catch_up() or not next.play(pixel) { return }
  if saving_would_end_unfinished() { take_as_own(next, @seats) } else { begin(next, @seats) }
}

fn take_as_own(duel: Duel, seats: Seats) {
  // A question is about the duel that it was asked on.
  @asked = none
  @duel = duel
  @seats = seats
  @computers_aim = none
  @is_following = false
  @own.set(@shown)
}

// Takes up the edits that other tabs have added to this duel, and returns whether that changed it.
pub fn catch_up() -> Bool { follow_saves(own_save() else @shown) }

// Chooses the duel as a reload does. So a tab that has saved none takes the one played last.
fn reopen() { _ = follow_saves(own_save()) }

// Edits that couldn't be saved count too, so that they aren't taken back.
fn own_save() -> SavedDuel? {
  if @own.has_failed { @shown } else { read_stored(:session, own_key) }
}

fn follow_saves(mine: SavedDuel?) -> Bool {
  last_played.read_again()
  save = save_to_open(mine, last_played.save) else return false
  if save == @shown { return false }
  take_as_own(save.resume() else return false, save.seats)
  @is_following = true
  true
}

// A duel that this tab has resumed is its own, even before its next edit.
task adopt_duel {
  if @resumed is some(save) { @own.set(save) }
}

// A tab that's asleep doesn't hear of other tabs' saves. And Back or Forward may bring this page
// back as it was left, after the tab has played on another.
task watch_waking {
  document.on_visibilitychange(_ => if Window.is_visible() { _ = catch_up() })
  window.on_pageshow(event => if event.persisted { reopen() })
}

// The computer aims for a moment before it edits, so that a person can see what it's about to do.
task play_for_computer {
  restart on @duel, @seats

  level = @computer else return

  // Storage has no lock, so if two tabs answered one edit together, each could keep its own answer.
  if @is_following { await sleep(1s) }
  await sleep(400ms)
  var thought = Thought(@duel, level, Random.below(1000))
  while not thought.is_done() {
    await sleep(1ms)
    thought.go_on()
  }

  pixel = thought.choice() else return
  @computers_aim = pixel
  await sleep(900ms)
  play_computers(pixel)
}
