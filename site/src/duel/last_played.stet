// The duel that was played last on any tab's Duel screen, which is the one that a new tab opens.
import storage
import ./saved { SavedDuel, read_stored }

pub const storage_key = "duel"

live slot = storage.slot(storage_key, SavedDuel {})

// The save that this tab was to replace, if storage was too full for that.
var given_up: SavedDuel? = none

// This is as the page last found it, so another tab may have saved since.
pub var save = read()

pub fn read_again() { @save = read() }

pub fn replace_with(next: SavedDuel) {
  @slot.set(next)
  @given_up = if @slot.has_failed { read_stored(:local, storage_key) } else { none }
  read_again()
}

// A save that's damaged, or has been given up, counts as none.
fn read() -> SavedDuel? {
  found = try read_stored(:local, storage_key)
  if found == @given_up or found.resume() is none { none } else { found }
}
