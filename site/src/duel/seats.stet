// Who holds each bucket in a duel at this screen.
import json { Json }
import ../rules/grid { Paint }
import ../rules/rival { Level }

// With no rival, two people share the screen. Otherwise the person has the bucket on `side`.
pub data Seats { rival: Level? = Level.inker, side: Paint = :red }
pub Seats is Json

// The computer that holds this paint's bucket, if one does.
pub fn Seats.computer(self, paint: Paint) -> Level? {
  if paint == @side { none } else { @rival }
}
