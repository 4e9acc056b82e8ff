import ./grid { at }
import ./sketches { sketch }

const start = sketch(["....#......", ".R..#....B.", "....#......"])

test "an edit draws a clear pixel or erases an inked one, and passes the turn" {
  var duel = Duel(start)
  expect duel.turn() == Paint.red and duel.play(at(4, 1)) and not duel.picture.drawing[at(4, 1)]
  expect duel.edits_left(:red) == 4 and duel.edits_left(:blue) == 5
  expect duel.turn() == Paint.blue and duel.play(at(6, 1)) and duel.picture.drawing[at(6, 1)]
  expect duel.edits_left(:red) == 4 and duel.edits_left(:blue) == 4
}

test "a changed pixel, its neighbors and a bucket's pad are refused, and that costs no turn" {
  var duel = Duel(start)
  expect duel.play(at(4, 1))
  expect duel.refusal(at(4, 1)) == Refusal.fixed and not duel.play(at(4, 1))
  expect duel.refusal(at(5, 2)) == Refusal.fixed and not duel.play(at(5, 2))
  expect duel.refusal(at(2, 2)) == Refusal.pad and not duel.play(at(2, 2))
  expect duel.turn() == Paint.blue
}

test "the duel ends after five edits each" {
  var duel = Duel(start)
  for x in 0..10 { expect not duel.is_over() and duel.play(at(2 * x, 20)) }
  expect duel.turn() is none and duel.refusal(at(4, 1)) == Refusal.over
  expect duel.edits_left(:red) == 0 and duel.edits_left(:blue) == 0
}

test "a fixed pixel isn't flagged as a leak" {
  var duel = Duel(start)
  expect duel.leaks().map(leak => leak.pixel).has(at(4, 2))
  expect duel.play(at(4, 3))
  expect duel.leaks().filter(leak => leak.paint == :red).map(leak => leak.pixel)
    == [at(4, 0), at(4, 1)]
}
