// What a page test can find in the browser's storage, or put there. The keys are spelled out, and
// not taken from the code, since players' browsers already have saves under them.
import json
import test_tabs { BrowserTab }
import ../by_link/saved as link_saves
import ../duel/saved { SavedDuel }
import ../duel/seats { Seats }
import ../rules/gallery { Exhibit }
import ../rules/grid { Paint }
import ../rules/link { DuelId }
import ../rules/link_duel { LinkDuel }
import ../rules/sketches { along_bottom, odd_columns }

const own_key = "own_duel"
const last_played_key = "duel"

// The Duel screen's save of a duel that has this many edits along the bottom row.
pub fn home_save(exhibit: Exhibit, edits: Int, seats: Seats = Seats { rival: none }) -> Text {
  json.encode(SavedDuel.of(along_bottom(odd_columns(edits), exhibit: exhibit), seats))
}

pub fn store_own(tab: BrowserTab, save: Str?) { tab.store(:session, own_key, save) }

pub fn stored_own(tab: BrowserTab) -> Text? { tab.stored(:session, own_key) }

// The page takes this for another tab's save. It doesn't hear of one that's made while it's asleep.
pub fn store_last_played(tab: BrowserTab, save: Str, is_heard: Bool = true) {
  tab.store(:local, last_played_key, save, is_heard: is_heard)
}

pub fn stored_last_played(tab: BrowserTab) -> Text? { tab.stored(:local, last_played_key) }

// A duel by link on the cottage, which has this many edits along the bottom row.
pub fn cottage_by_link(id: DuelId, edits: Int, side: Paint) -> LinkDuel {
  LinkDuel { id, duel: along_bottom(odd_columns(edits)), side, stamp: id }
}

pub fn link_duel_key(id: DuelId) -> Text { "link_duel/{id}" }

pub fn store_link_duel(tab: BrowserTab, duel: LinkDuel, is_heard: Bool = true) {
  tab.store(:local, link_duel_key(duel.id), link_saves.save_of(duel), is_heard: is_heard)
}

pub fn stored_link_duel(tab: BrowserTab, id: DuelId) -> Text? {
  tab.stored(:local, link_duel_key(id))
}
