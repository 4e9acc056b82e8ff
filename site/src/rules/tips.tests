import ./duel { Duel }
import ./grid { at }
import ./sketches { sketch, speckled }

fn summary(picture: Picture, player: Paint) -> List<(Int, Int, Int)> {
  best_tips(Survey.of(Duel(picture)), player)
    .map(tip => (Int(tip.leak.pixel), Int(tip.leak.area.size), tip.gain))
}

test "one tip is kept for each area, with the best first" {
  picture = sketch([
    "....#...#......##...",
    "....#.R.#......##.B.",
    "....#...#......##...",
  ])
  expect summary(picture, :red) == [(at(8, 0), 18, 19), (at(4, 0), 12, 13)]
  expect summary(picture, :blue) == []
}

test "a plug is a tip for the other player, unless it gains nothing" {
  rows = [
    "...#....#....",
    ".R.........B.",
    "...#....#....",
  ]

  // Red gets to the middle room first, so Blue would gain nothing by shutting it out of the last.
  picture = sketch(rows, delay: 20)
  expect summary(picture, :red) == []
  expect summary(picture, :blue).map(tip => tip.0) == [at(3, 1), at(7, 1)]
}

fn overlap(a: Leak, b: Leak) -> F64 {
  shared = a.area.filter(pixel => b.area.has(pixel))
  if a.paint == b.paint { F64(shared.size) / F64(max(a.area.size, b.area.size)) } else { 0.0 }
}

test "each tip has an area of its own, and a better area is never left out" (
  seed: u32,
  player: Paint,
) {
  set_time_limit(120s)
  survey = Survey.of(Duel(speckled(seed)))
  tips = best_tips(survey, player)
  listed = tips.map(tip => survey.marks.filter(mark => mark.pixel == tip.leak.pixel)[0])
  for i, tip in tips {
    for j, mark in listed {
      expect i == j or mark.leaks.all(leak => overlap(leak, tip.leak) < 0.75)
    }

    // A pixel that's a leak for both paints has a sentence for each side.
    expect listed[i].leaks.size == 1 or speaks_for(survey.picture, tip.leak) == player
  }

  for mark in survey.marks {
    if mark.player != player or (tips.size == 3 and mark.gain <= tips[2].gain) { continue }
    stand_ins = listed.filter(other => other.gain >= mark.gain).flat_map(other => other.leaks)
    expect stand_ins.any(other => mark.leaks.any(leak => overlap(leak, other) >= 0.75))
  }
}
