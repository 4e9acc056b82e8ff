// What a page test can find in the browser's storage, or put there.
import json
import ../duel/saved { SavedDuel }
import ../duel/seats { Seats }
import ../rules/code { encode }
import ../rules/gallery { Exhibit }
import ../rules/grid { at }

// The save of a duel whose edits were made along the bottom row.
pub fn home_save(exhibit: Exhibit, edits: Int, seats: Seats = Seats { rival: none }) -> Text {
  json.encode(SavedDuel {
    picture: encode(exhibit.picture()),
    edits: List.filled_by(edits, x => at(2 * x, 27)),
    seats,
  })
}
