import ./grid { at }

fn traced(shape: Shape, from: Point, to: Point, width: Int, height: Int) -> List<Text> {
  pixels = outline(shape, from, to)
  List.filled_by(
    height,
    y => List.filled_by(width, x => if pixels.has(at(x, y)) { "#" } else { "." }).join(""),
  )
}

expect traced(:line, Point { x: 4, y: 2 }, Point { x: 0, y: 0 }, 5, 3)
  == ["#....", ".##..", "...##"]

expect traced(:box, Point { x: 3, y: 0 }, Point { x: 0, y: 2 }, 4, 3) == ["####", "#..#", "####"]

expect traced(:oval, Point { x: 0, y: 0 }, Point { x: 4, y: 4 }, 5, 5)
  == [".###.", "#...#", "#...#", "#...#", ".###."]

test "the part of a shape that's off the sheet is left out" {
  expect outline(:line, Point { x: 26, y: 0 }, Point { x: 30, y: 0 }) == [26, 27]
}
