import ./duel { edit_count }
import ./gallery { Exhibit }
import ./grid { at }
import ./sketches { random_duel, sketch, speckled }

fn places(leaks: [Leak]) -> List<(Int, Int, Int)> {
  leaks.map(leak => (Int(column(leak.pixel)), Int(row(leak.pixel)), Int(leak.area.size)))
}

// Two rooms with a thin wall between them, and a closet of 11 pixels behind the second.
const two_rooms = sketch([
  "....#....#....",
  ".R..#.B..#....",
  "....#....#...#",
])

test "every pixel of a thin wall is a leak, unless the room behind it is small" {
  expect places(find_leaks(two_rooms, :red)) == [(4, 0, 12), (4, 1, 12), (4, 2, 12)]

  // Blue could also cut the corner below the wall.
  expect places(find_leaks(two_rooms, :blue)) == [(4, 0, 12), (4, 1, 12), (4, 2, 12), (4, 3, 12)]
}

test "a diagonal gap is a leak to plug for Blue, and a wall to open for Red" {
  picture = sketch([
    "....###.....",
    ".R...##...B.",
    "....#.......",
  ])
  expect places(find_leaks(picture, :red)) == [(5, 1, 17), (4, 2, 17)]
  expect places(find_leaks(picture, :blue)) == [(4, 1, 12), (5, 2, 13), (6, 2, 14)]
}

// This floods the picture once for every pixel, with no guess at which ones matter.
fn slow_leaks(picture: Picture, paint: Paint) -> List<Pixel> {
  before = reach(picture.drawing, picture.bucket(paint)).count(it => it)
  var found = List<Pixel>()
  for pixel in 0..pixel_count {
    if picture.is_pad(pixel) { continue }
    after = reach(picture.with_flip(pixel).drawing, picture.bucket(paint)).count(it => it)
    if (after - before).abs() > large_area { found.push(pixel) }
  }

  found
}

test "no leak is missed" (seed: u32, paint: Paint) {
  set_time_limit(120s)
  picture = speckled(seed)
  expect find_leaks(picture, paint).map(leak => leak.pixel) == slow_leaks(picture, paint)
}

test "no leak is missed in the gallery's outlines" {
  set_time_limit(120s)
  (picture, paint) = (each(Exhibit.all).picture(), each(Paint.all))
  expect find_leaks(picture, paint).map(leak => leak.pixel) == slow_leaks(picture, paint)
}

test "no leak that can still be used is missed after edits" (seed: u32, edits: u8, paint: Paint) {
  set_time_limit(120s)
  duel = random_duel(seed, 1 + edits % (edit_count - 1))
  expect duel.leaks().filter(leak => leak.paint == paint).map(leak => leak.pixel)
    == slow_leaks(duel.picture, paint).filter(pixel => duel.refusal(pixel) is none)
}
