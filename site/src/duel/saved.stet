// A duel in the form that the browser keeps, so that a reload doesn't lose it.
import json { Json }
import page { StorageArea }
import ../rules/code { decode, encode, is_code_of }
import ../rules/draft { Draft }
import ../rules/duel { Duel, replay }
import ../rules/grid { Pixel }
import ./seats { Seats }

pub data SavedDuel { picture: Text = "", edits: List<Pixel> = [], seats: Seats = Seats {} }
pub SavedDuel is Json

spec fn SavedDuel.is_save_of(self, duel: Duel) -> Bool {
  is_code_of(Draft.of(duel.start), @picture) and @edits == duel.edits
}

// A save that's written as JSON and read again gives back its duel and its players.
pub proof fn gives_back_its_duel(duel: Duel, seats: Seats) {
  claim json.try_decode<SavedDuel>(json.encode(SavedDuel.of(duel, seats))) is some(saved)
    and saved.resume() == duel
    and saved.seats == seats
}

pub fn SavedDuel.of(duel: Duel, seats: Seats) -> SavedDuel {
  claim result.is_save_of(duel) and result.seats == seats

  SavedDuel { picture: encode(duel.start), edits: duel.edits, seats }
}

// The edits are played again, so even a save that was tampered with can't break the rules.
pub fn SavedDuel.resume(self) -> Duel? {
  claim every played: Duel {
    if @is_save_of(played) { result == played }
  }

  claim never panics

  replay(try decode(@picture), @edits)
}

// Whether this is the same duel as the earlier save, with all of its edits and perhaps more.
pub fn SavedDuel.grows_from(self, earlier: SavedDuel) -> Bool {
  claim result
    == (@picture == earlier.picture
      and @seats == earlier.seats
      and earlier.edits.is_prefix_of(@edits))

  var rewound = copy self
  rewound.edits.truncate(earlier.edits.size)
  rewound == earlier
}

// Whether saving this over the other would lose an unfinished duel. An earlier state of this duel
// isn't lost.
pub fn SavedDuel.would_end(self, other: SavedDuel) -> Bool {
  // If it says no, every edit of an unfinished duel is still there afterward, with its players.
  claim if not result and other.resume() is some(lost) and 1 <= lost.edits.size <= 9 {
    @picture == other.picture and @seats == other.seats and lost.edits.is_prefix_of(@edits)
  }

  // It never says yes of a duel with no edit, a finished one, or an earlier state of this one.
  claim if result { 1 <= other.edits.size <= 9 and not @grows_from(other) }

  not @grows_from(other) and other.resume()?.is_unfinished() == true
}

// A tab reopens its own duel, with any further edits that another tab has made to it. If it has
// none, it takes the one that was played last.
pub fn save_to_open(own: SavedDuel?, latest: SavedDuel?) -> SavedDuel? {
  claim if own is some(mine) {
    result is some(opened)
      and opened.picture == mine.picture
      and opened.seats == mine.seats
      and mine.edits.is_prefix_of(opened.edits)
  } else {
    result == latest
  }

  claim if own is some(mine) and latest is some(other) and other.grows_from(mine) {
    result == latest
  }

  mine = own else return latest
  if latest is some(other) and other.grows_from(mine) { latest } else { own }
}

// This goes past the slots, which may not have heard of a save yet, and stop listening once one of
// their own has failed. Nor can the prover follow calls past a slot's `read_again`.
pub fn read_stored(area: StorageArea, key: Str) -> SavedDuel? {
  json.try_decode<SavedDuel>(try Storage.get(area, key))
}
