import ./grid { at }
import ./sketches { sketch, speckled }

fn decide(duel: Duel, level: Level, luck: Size = 0) -> Pixel? {
  var thought = Thought(duel, level, luck)
  while not thought.is_done() { thought.go_on() }
  thought.choice()
}

test "the Inker opens the larger of two rooms" {
  duel = Duel(sketch(["..#...#....##...", "###.R.#....##.B.", "###...#....##..."]))
  expect options(duel).first()?.lead == 13
  expect decide(duel, :inker) == at(6, 0)
}

test "every level plays a whole duel by the rules" {
  level = each(Level.doodler, Level.inker, Level.master)
  var duel = Duel(speckled(3))
  while decide(duel, level, luck: duel.edits.size) is some(pixel) { expect duel.play(pixel) }
  expect duel.is_over()
}
