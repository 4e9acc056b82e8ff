// Looks back over a duel's edits.
import ./duel { Duel, author }
import ./fill { Fill, Score }
import ./grid { Paint, Pixel }

// `gain` is what the edit added to its player's lead when it was made. `without` is what the score
// would now be if that pixel alone had been left as it was.
pub data Move {
  number: Int,
  player: Paint,
  pixel: Pixel,
  is_erasure: Bool,
  gain: Int,
  without: Score,
}

pub fn recap(duel: Duel) -> List<Move> {
  var moves = List<Move>(), picture = duel.start
  for position, pixel in duel.edits {
    player = author(position)
    lead = Fill.of(picture).score().lead(player)
    picture = picture.with_flip(pixel)
    moves.push(Move {
      number: position + 1,
      player,
      pixel,
      is_erasure: duel.start.drawing[pixel],
      gain: Fill.of(picture).score().lead(player) - lead,
      without: Fill.of(duel.picture.with_flip(pixel)).score(),
    })
  }

  moves
}

// The edit that the winner would miss most, if they wouldn't have won without it.
pub fn deciding_move(moves: [Move], winner: Paint) -> Move? {
  claim if result is some(decider) {
    moves.has(decider)
      and decider.without.winner() != winner
      and every move in moves { decider.without.lead(winner) <= move.without.lead(winner) }
  } else {
    every move in moves { move.without.winner() == winner }
  }

  moves.filter(move => move.without.lead(winner) <= 0).min_by(move => move.without.lead(winner))
}
