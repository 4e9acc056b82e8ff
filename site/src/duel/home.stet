// This tab's duel on the Duel screen, which it saves and keeps in step with other tabs. The
// player's edits come by way of consent.stet, and a computer's from computer.stet.
import storage
import ../comeback
import ../rules/duel { Duel }
import ../rules/gallery { Exhibit }
import ../rules/grid { Pixel }
import ./last_played
import ./saved { SavedDuel, read_stored, save_to_open }
import ./seats { Seats }

const own_key = "own_duel"

// Each tab keeps its own duel, apart from the one that was played last.
live own = storage.slot(own_key, SavedDuel {}, area: :session)
live other_tabs = storage.watch(last_played.storage_key, on.outside_change: _ = catch_up())

// No edit may be made on an older copy of the duel, so waking catches up. And since each tab has
// its own save, Back and Forward open that again.
live comebacks = comeback.watch(on.wake: _ = catch_up(), on.restore: reopen())

live resumed = save_to_open(@own.found, last_played.save)

pub var duel = @resumed?.resume() else Duel(Exhibit.cottage.picture())
pub var seats = @resumed?.seats else Seats {}
pub var computers_aim: Pixel? = none

// Whether the duel's last edit was taken up from a save, and not made on this page.
pub var is_following = false

live shown = SavedDuel.of(@duel, @seats)

// The computer whose turn it is, if it's a computer's.
pub live computer = if @duel.turn() is some(paint) { @seats.computer(paint) } else { none }
pub live is_persons_turn = not @duel.is_over() and @computer is none

// Whether a new duel would end an unfinished one: this tab's, or the one played last. This and the
// next go by what the page has seen, so catch up before you act on their answer.
pub fn new_duel_would_end_unfinished() -> Bool {
  @duel.is_unfinished() or saving_would_end_unfinished()
}

// Whether saving this tab's duel as the one played last would replace another unfinished one.
pub fn saving_would_end_unfinished() -> Bool {
  last_played.save is some(other) and @shown.would_end(other)
}

// For claims: the page has caught up, and has since found that a new duel would end none.
pub spec fn is_clear_for_new_duel() -> Bool {
  catch_up called
    and after catch_up() returned _ { last new_duel_would_end_unfinished() returned false }
}

// For claims: the page had missed no edit, and has found that saving would end no duel.
pub spec fn is_clear_to_save() -> Bool {
  last catch_up() returned false and last saving_would_end_unfinished() returned false
}

// Replaces both this tab's duel and the one played last. The caller sees to it that the player has
// been told of any unfinished duel that this ends.
pub fn replace_unasked(duel: Duel, seats: Seats) {
  replace_in_this_tab(duel, seats)
  last_played.replace_with(@shown)
}

// The duel that was played last stays as it is.
pub fn replace_in_this_tab(duel: Duel, seats: Seats) {
  @duel = duel
  @seats = seats
  @computers_aim = none
  @is_following = false
  @own.set(@shown)
}

pub fn show_computers_aim(pixel: Pixel) { @computers_aim = pixel }

// Takes up the edits that other tabs have added to this duel, and returns whether that changed it.
pub fn catch_up() -> Bool { follow_saves(own_save() else @shown) }

// Chooses the duel as a reload does. So a tab that has saved none takes the one played last.
fn reopen() { _ = follow_saves(own_save()) }

// Edits that couldn't be saved count too, so that they aren't taken back.
fn own_save() -> SavedDuel? {
  if @own.has_failed { @shown } else { read_stored(:session, own_key) }
}

fn follow_saves(mine: SavedDuel?) -> Bool {
  last_played.read_again()
  save = save_to_open(mine, last_played.save) else return false
  if save == @shown { return false }
  replace_in_this_tab(save.resume() else return false, save.seats)
  @is_following = true
  true
}

// A duel that this tab has resumed is its own, even before its next edit.
task adopt_duel {
  if @resumed is some(save) { @own.set(save) }
}
