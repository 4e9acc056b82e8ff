// A duel in the form that the browser keeps, so that a reload doesn't lose it.
import json { Json }
import ../rules/code { decode, encode }
import ../rules/duel { Duel }
import ../rules/grid { Pixel }
import ./seats { Seats }

pub data SavedDuel { picture: Text = "", edits: List<Pixel> = [], seats: Seats = Seats {} }
pub SavedDuel is Json

pub fn SavedDuel.of(duel: Duel, seats: Seats) -> SavedDuel {
  SavedDuel { picture: encode(duel.start), edits: duel.edits, seats }
}

// The edits are played again, so even a save that was tampered with can't break the rules.
pub fn SavedDuel.resume(self) -> Duel? {
  var duel = Duel(try decode(@picture))
  for pixel in @edits {
    if not duel.play(pixel) { return none }
  }

  duel
}
