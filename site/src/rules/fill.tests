import ./grid { at }
import ./sketches { shown, sketch }

test "a race can be read at any tick" {
  fill = Fill.of(sketch(["R....#...", ".....#.B.", "........."], delay: 3))
  expect shown(fill.drops, 9, 3) == ["rrrrr.bbb", "rrrrr.bbb", "rrrrrbbbb"]
  expect fill.score_at(-1) == Score { red: 0, blue: 0 }
  expect fill.score_at(2) == Score { red: 6, blue: 0 }
  expect fill.score_at(4) == Score { red: 12, blue: 9 }
  expect fill.score() == Score { red: 15, blue: 10 } and fill.last_tick == 6
  expect fill.owner_at(at(5, 2), 4) is none and fill.owner_at(at(5, 2), 5) == Paint.blue
}

expect Score { red: 5, blue: 9 }.winner() == Paint.blue
expect Score { red: 5, blue: 5 }.winner() is none
expect Score { red: 5, blue: 9 }.lead(:red) == -4
