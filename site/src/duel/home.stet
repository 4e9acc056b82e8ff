// The Duel screen's duel, which is played against a computer or by two people at this screen.
import browser
import storage
import widgets/dialog
import ../by_link/shelf
import ../rules/duel { Duel }
import ../rules/gallery { Exhibit }
import ../rules/grid { Pixel }
import ../rules/rival { Thought }
import ./last_played
import ./saved { SavedDuel, read_stored, save_to_open }
import ./seats { Seats }

const own_key = "own_duel"

// Each tab keeps its own duel, apart from the one that was played last.
live own = storage.slot(own_key, SavedDuel {}, area: :session)
live other_tabs = storage.watch(last_played.storage_key, on.outside_change: _ = catch_up())
live resumed = save_to_open(@own.found, last_played.save)

pub var duel = @resumed?.resume() else Duel(Exhibit.cottage.picture())
pub var seats = @resumed?.seats else Seats {}
pub var computers_aim: Pixel? = none

// Whether the duel's last edit was taken up from a save, and not made on this page.
var is_following = false

// What the player is being asked about going on to.
var asked: (Duel, Seats)? = none

live shown = SavedDuel.of(@duel, @seats)

// The computer whose turn it is, if it's a computer's.
live computer = if @duel.turn() is some(paint) { @seats.computer(paint) } else { none }
pub live is_persons_turn = not @duel.is_over() and @computer is none
pub live has_question = @asked is not none

// Whether a new duel would end an unfinished one: this tab's, or the one that new tabs open.
pub live is_any_unfinished = @duel.is_unfinished() or is_another_unfinished()

// The same, but it first looks for saves that this page has missed.
pub fn has_unfinished() -> Bool {
  _ = catch_up()
  @is_any_unfinished
}

// Whether saving this tab's duel as the one played last would replace another unfinished one.
fn is_another_unfinished() -> Bool { last_played.save is some(other) and @shown.would_end(other) }

// The duel may already have edits. The caller sees to it that the player has been told of any
// unfinished duel that it ends.
pub fn begin(duel: Duel, seats: Seats) {
  take_as_own(duel, seats)
  last_played.replace_with(@shown)
}

// The player's edit.
pub fn play(pixel: Pixel) {
  // Even if this duel was played on from one by link, its edits stay here.
  claim shelf.save never called

  var next = copy @duel
  if next.play(pixel) { go_on_to(next, @seats) }
}

// Goes on from the duel that the player saw, and asks first if that would replace another.
pub fn go_on_to(duel: Duel, seats: Seats) {
  claim before begin(_, _) {
    last catch_up(_) returned false and last is_another_unfinished() returned false
  }

  if catch_up() { return }
  if is_another_unfinished() { @asked = (duel, seats) } else { begin(duel, seats) }
}

task ask {
  run while @has_question

  is_agreed = await dialog.confirm(
    "Replace your other duel?",
    detail: "The duel that you played last is another one, and it's unfinished. "
      + "A new tab opens the other duel, unless you replace it with this one.",
    accept: "Replace it",
    is_destructive: true,
  )
  (next, its_seats) = @asked.take() else return
  if is_agreed and not catch_up() { begin(next, its_seats) }
}

// A computer can't ask, so it leaves another unfinished duel as the one played last.
fn play_computers(pixel: Pixel) {
  claim shelf.save never called and dialog.confirm never called
  claim before begin(_, _) {
    last catch_up(_) returned false and last is_another_unfinished() returned false
  }

  var next = copy @duel
  if catch_up() or not next.play(pixel) { return }
  if is_another_unfinished() { take_as_own(next, @seats) } else { begin(next, @seats) }
}

fn take_as_own(duel: Duel, seats: Seats) {
  // A question is about the duel that it was asked on.
  @asked = none
  @duel = duel
  @seats = seats
  @computers_aim = none
  @is_following = false
  @own.set(@shown)
}

// Takes up what this page has missed, and returns whether that changed its duel. Only Back and
// Forward are enough like a reload to take the last duel played into a tab that has saved none.
pub fn catch_up(is_like_reload: Bool = false) -> Bool {
  last_played.read_again()

  // Edits that couldn't be saved aren't taken back.
  var mine = if @own.has_failed { some(@shown) } else { read_stored(:session, own_key) }
  if mine is none and not is_like_reload { mine = @shown }
  save = save_to_open(mine, last_played.save) else return false
  if save == @shown { return false }
  take_as_own(save.resume() else return false, save.seats)
  @is_following = true
  true
}

// A duel that this tab has resumed is its own, even before its next edit.
task adopt_duel {
  if @resumed is some(save) { @own.set(save) }
}

// A tab that's asleep doesn't hear of other tabs' saves. And Back or Forward may bring this page
// back as it was left, after the tab has played on another.
task watch_waking {
  document.on_visibilitychange(_ => if Window.is_visible() { _ = catch_up() })
  window.on_pageshow(event => if event.persisted { _ = catch_up(is_like_reload: true) })
}

// The computer aims for a moment before it edits, so that a person can see what it's about to do.
task play_for_computer {
  restart on @duel, @seats

  level = @computer else return

  // Storage has no lock, so if two tabs answered one edit together, each could keep its own answer.
  if @is_following { await sleep(1s) }
  await sleep(400ms)
  var thought = Thought(@duel, level, Random.below(1000))
  while not thought.is_done() {
    await sleep(1ms)
    thought.go_on()
  }

  pixel = thought.choice() else return
  @computers_aim = pixel
  await sleep(900ms)
  play_computers(pixel)
}
