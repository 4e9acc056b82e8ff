import ./grid { at }

fn traced(pixels: [Pixel], width: Int, height: Int) -> List<Text> {
  List.filled_by(
    height,
    y => List.filled_by(width, x => if pixels.has(at(x, y)) { "#" } else { "." }).join(""),
  )
}

fn five_by_five(form: Form) -> List<Text> {
  traced(Shape { form, from: Point { x: 4, y: 0 }, to: Point { x: 0, y: 4 } }.outline(), 5, 5)
}

expect traced(line(Point { x: 4, y: 2 }, Point { x: 0, y: 0 }), 5, 3) == ["#....", ".##..", "...##"]
expect line(Point { x: 3, y: 0 }, Point { x: 3, y: 0 }) == [3]
expect five_by_five(:box) == ["#####", "#...#", "#...#", "#...#", "#####"]
expect five_by_five(:oval) == [".###.", "#...#", "#...#", "#...#", ".###."]
expect five_by_five(:diamond) == ["..#..", ".#.#.", "#...#", ".#.#.", "..#.."]
expect five_by_five(:house) == ["..#..", ".#.#.", "#...#", "#...#", "#####"]

test "the part of a shape that's off the sheet is left out" {
  expect line(Point { x: 26, y: 0 }, Point { x: 30, y: 0 }) == [26, 27]
  corner = Shape { form: :box, from: Point { x: -5, y: -5 }, to: Point { x: 1, y: 1 } }
  expect corner.outline() == [at(1, 0), at(0, 1), at(1, 1)]
}
