// Who's playing a duel, and what the page calls them.
import ../rules/grid { Paint }
import ./seats { Seats }

// In a duel by link, this browser has the bucket on `side`.
pub type Players = here(Seats) | by_link(side: Paint)

// The bucket that's called yours. Two people who share the screen have none.
pub fn Players.side(self) -> Paint? {
  match self {
    :here(seats) => if seats.rival is none { none } else { seats.side }
    :by_link(side) => side
  }
}

// The player's name at the start of a sentence.
pub fn Players.name(self, paint: Paint) -> Text {
  if @side() == paint { return "You" }
  :here(seats) = self else return "Your friend"
  rival = seats.rival else return paint.title
  "The {rival.title}"
}

pub fn Players.swapped(self) -> Players {
  match self {
    :here(seats) => :here(Seats { ..seats, side: seats.side.other() })
    :by_link(side) => :by_link(side.other())
  }
}
