import ./gallery { Exhibit }
import ./grid { at }

fn mark_at(survey: Survey, pixel: Pixel) -> Mark {
  survey.marks.first_where(mark => mark.pixel == pixel) else panic("it has no mark")
}

test "the cottage has 24 red marks, 43 blue ones and 43 neutral ones" {
  marks = Survey.of(Duel(Exhibit.cottage.picture())).marks
  expect marks.size == 110 and marks.sum(mark => mark.leaks.size) == 143
  expect marks.count(mark => mark.player == Paint.red) == 24
  expect marks.count(mark => mark.player == Paint.blue) == 43
}

test "a leak for both paints has one mark" {
  mark = mark_at(Survey.of(Duel(Exhibit.cottage.picture())), at(9, 16))
  expect mark.leaks.map(leak => leak.paint) == [Paint.red, Paint.blue]
  expect mark.player == Paint.blue
}
