import ./duel { Duel }
import ./grid { at }
import ./sketches { sketch }

fn summary(picture: Picture, player: Paint) -> List<(Int, Int, Int)> {
  best_tips(Survey.of(Duel(picture)), player)
    .map(tip => (Int(tip.leak.pixel), Int(tip.leak.area.size), tip.gain))
}

test "one tip is kept for each area, with the best first" {
  picture = sketch([
    "....#...#......##...",
    "....#.R.#......##.B.",
    "....#...#......##...",
  ])
  expect summary(picture, :red) == [(at(8, 0), 18, 19), (at(4, 0), 12, 13)]
  expect summary(picture, :blue) == []
}

test "a plug is a tip for the other player, unless it gains nothing" {
  rows = [
    "...#....#....",
    ".R.........B.",
    "...#....#....",
  ]

  // Red gets to the middle room first, so Blue would gain nothing by shutting it out of the last.
  picture = sketch(rows, delay: 20)
  expect summary(picture, :red) == []
  expect summary(picture, :blue).map(tip => tip.0) == [at(3, 1), at(7, 1)]
}
