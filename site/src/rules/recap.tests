import ./duel { edit_count }
import ./grid { at }
import ./picture { Picture }
import ./sketches { random_duel, sketch }

test "a recap gives each edit's gain, and finds the one that decided the duel" {
  var duel = Duel(sketch(["...#....##....", ".R.#....##..B.", "...#....##...."]))
  expect duel.play(at(3, 1)) and duel.play(at(6, 1))
  moves = recap(duel)
  expect moves.map(move => (move.is_erasure, move.gain)) == [(true, 13), (false, 1)]
  expect moves.map(move => move.without)
    == [Score { red: 9, blue: 12 }, Score { red: 22, blue: 12 }]
  expect deciding_move(moves, :red)?.number == 1
  expect deciding_move(moves[1..], :red) is none
}

fn score_after(start: Picture, edits: [Pixel]) -> Score {
  var duel = Duel(start)
  for pixel in edits { expect duel.play(pixel) }
  Fill.of(duel.picture).score()
}

test "a recap agrees with playing the duel again, up to each edit and without it" (seed: u32) {
  set_time_limit(120s)
  duel = random_duel(seed, edit_count)
  moves = recap(duel)
  expect moves.map(move => move.pixel) == duel.edits
  for i, move in moves {
    before = score_after(duel.start, duel.edits[..i])
    after = score_after(duel.start, duel.edits[..i + 1])
    expect move.player == [Paint.red, Paint.blue][i % 2]
    expect move.gain == after.lead(move.player) - before.lead(move.player)
    expect move.without == score_after(duel.start, duel.edits.filter(pixel => pixel != move.pixel))
  }
}
