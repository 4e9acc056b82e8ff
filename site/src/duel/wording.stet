// The sentences that describe a duel.
import ../rules/duel { Duel, Refusal }
import ../rules/fill { Score }
import ../rules/grid { Pixel, column, row }
import ../rules/recap { Move }
import ../rules/tips { Tip, speaks_for }
import ./players { Players }

pub fn signed(number: Int) -> Text {
  if number < 0 { "−{-number}" } else { "+{number}" }
}

pub fn place(pixel: Pixel) -> Text { "({column(pixel) + 1}, {row(pixel) + 1})" }

// What changing the pixel would be, such as "Erase (4, 13)".
pub fn order(duel: Duel, pixel: Pixel) -> Text {
  "{if duel.picture.drawing[pixel] { "Erase" } else { "Draw" }} {place(pixel)}"
}

pub fn consequence(duel: Duel, tip: Tip) -> Text {
  leak = tip.leak
  if speaks_for(duel.picture, leak) != tip.player {
    "Turns the race {tip.player.title}'s way"
  } else if duel.picture.drawing[leak.pixel] {
    "Opens {leak.area.size} pixels to {leak.paint.title}"
  } else {
    "Shuts {leak.paint.title} out of {leak.area.size} pixels"
  }
}

pub table excuse(refusal: Refusal) -> Str {
  :over  => "There are no edits left."
  :fixed => "That's fixed. An edit locks its pixel and the eight around it."
  :pad   => "A bucket stands there, so it has to stay clear."
}

pub fn forecast(score: Score) -> Text {
  winner = score.winner() else return "It would be level."
  "{winner.title} would lead by {score.lead(winner)}."
}

pub fn news(move: Move, players: Players) -> Text {
  deed = "{players.name(move.player)} {if move.is_erasure { "erased" } else { "drew" }} {place(move.pixel)}"
  if move.gain == 0 { return "{deed}, and the lead didn't move." }
  helped = if move.gain > 0 { move.player } else { move.player.other() }
  "{deed}, a swing of {move.gain.abs()} to {helped.title}."
}

pub fn verdict(score: Score, players: Players) -> Text {
  winner = score.winner() else return "It's a draw"
  wins = if players.side() == winner { "win" } else { "wins" }
  "{players.name(winner)} {wins} by {score.lead(winner).with_noun("pixel", "pixels")}"
}

pub fn hindsight(move: Move) -> Text {
  otherwise = match move.without.winner() {
    some(winner) => "{winner.title} would have won by {move.without.lead(winner)}"
    none => "it would have been a draw"
  }

  "One pixel made the difference. Without edit {move.number}, {otherwise}."
}
