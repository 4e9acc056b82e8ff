// Who holds each bucket.
import json { Json }
import ../rules/grid { Paint }
import ../rules/rival { Level }

// With no rival, two people share the screen. Otherwise the person has the bucket on `side`.
pub data Seats { rival: Level? = Level.inker, side: Paint = :red }
pub Seats is Json

// The computer that holds this paint's bucket, if one does.
pub fn Seats.computer(self, paint: Paint) -> Level? {
  if paint == @side { none } else { @rival }
}

// The player's name at the start of a sentence.
pub fn Seats.name(self, paint: Paint) -> Text {
  rival = @rival else return paint.title
  if paint == @side { "You" } else { "The {rival.title}" }
}

pub fn Seats.is_you(self, paint: Paint) -> Bool { @rival is not none and paint == @side }

pub fn Seats.swapped(self) -> Seats { Seats { ..self, side: @side.other() } }
