import ./grid { at }
import ./sketches { sketch }

test "a recap gives each edit's gain, and finds the one that decided the duel" {
  var duel = Duel(sketch(["...#....##....", ".R.#....##..B.", "...#....##...."]))
  expect duel.play(at(3, 1)) and duel.play(at(6, 1))
  moves = recap(duel)
  expect moves.map(move => (move.is_erasure, move.gain)) == [(true, 13), (false, 1)]
  expect moves.map(move => move.without)
    == [Score { red: 9, blue: 12 }, Score { red: 22, blue: 12 }]
  expect deciding_move(moves, :red)?.number == 1
  expect deciding_move(moves[1..], :red) is none
}
