import test_tabs { open_tab }
import ../rules/code { encode }
import ../rules/duel { Duel }
import ../rules/fill { Fill }
import ../rules/gallery { Exhibit }
import ../rules/grid { column, row }
import ../testing/looking { turn }
import ../testing/playing { open_for_two, point_at }

with test_tabs

test "a leak that the other paint blocks is explained" {
  tab = open_tab("/")
  point_at(tab, 28, 14)
  expect turn(tab).ends_with("Red is blocked by paint anyway.")
  point_at(tab, 22, 1)
  expect turn(tab) == "Your turn / Blue would lead by 55."
}

test "a leak whose edit matters isn't said to be blocked" {
  tab = open_for_two()
  point_at(tab, 26, 6)
  expect turn(tab) == "Red's turn / Blue would lead by 109."
  point_at(tab, 28, 14)
  expect turn(tab) == "Red's turn / Blue would lead by 81. Red is blocked by paint anyway."
}

test "a paint is said to be blocked just where the edit gains neither side 2, and it is blocked" {
  set_time_limit(5m)
  picture = each(Exhibit.all).picture()
  tab = open_tab("/?picture={encode(picture)}")
  (before, leaks) = (Fill.of(picture), Duel(picture).leaks())
  for pixel in Set.of(leaks.map(leak => leak.pixel)) {
    after = Fill.of(picture.with_flip(pixel))
    swing = after.score().lead(:red) - before.score().lead(:red)
    here = leaks.filter(leak => leak.pixel == pixel)
    gets_in = here.any(
      leak => leak.area.any(part => [before, after].any(fill => fill.owner(part) == leak.paint))
    )
    remark = if swing.abs() >= 2 or gets_in {
      ""
    } else {
      " {here[0].paint.title} is blocked by paint anyway."
    }

    point_at(tab, column(pixel) + 1, row(pixel) + 1)
    expect turn(tab) == "Your turn / {forecast(after.score())}{remark}"
  }
}
