import ./grid { blank }
import ./sketches { sketch }

fn empty() -> Draft {
  Draft.of(Picture.of(blank, at(20, 20), at(25, 25), 5) else panic("refused"))
}

fn inked(draft: Draft) -> List<Int> {
  var pixels = List<Int>()
  for pixel, is_ink in draft.picture().drawing {
    if is_ink { pixels.push(pixel) }
  }

  pixels
}

const bend = [Point { x: 0, y: 0 }, Point { x: 2, y: 0 }, Point { x: 2, y: 2 }]

test "the pencil follows a path with no gaps, and a line cuts across it" {
  var draft = empty()
  draft.apply(:pencil, bend)
  expect inked(draft) == [0, 1, 2, 30, 58]
  draft.apply(:eraser, bend[1..2])
  expect inked(draft) == [0, 1, 30, 58]
  draft.clear()
  draft.apply(:line, bend)
  expect inked(draft) == [0, 29, 58]
}

test "a bucket hides the ink that it stands on, and gives it back" {
  var draft = empty()
  draft.apply(:box, bend)
  draft.move_bucket(:red, Point { x: -3, y: 0 })
  expect inked(draft) == [2, 30, 56, 57, 58] and draft.bucket_at(at(1, 1)) == Paint.red
  draft.move_bucket(:red, Point { x: 9, y: 9 })
  expect inked(draft).size == 8
}

test "a bucket can't be put on the other one" {
  var draft = empty()
  draft.move_bucket(:blue, Point { x: 22, y: 22 })
  draft.move_bucket(:red, Point { x: 23, y: 27 })
  expect draft == empty()
}

test "evening out finds the delay at which the paints meet in the middle" {
  var draft = Draft.of(sketch(["...#########...", ".R...........B.", "...#########..."], delay: 15))
  draft.even_out()
  expect draft.delay == 1
}
