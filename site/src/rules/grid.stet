// The sheet of pixels, and each paint's idea of which of them are next to each other.

pub const side = 28
pub const pixel_count = side * side

// Pixels are numbered along each row, from the top left corner.
pub type Pixel = Int where 0 <= it < pixel_count
pub type Coordinate = Int where 0 <= it < side

// A drawing is true wherever there's ink.
pub type Drawing = [Bool; pixel_count]

pub const blank: Drawing = [false; pixel_count]

pub table Paint | title: Str | slips_diagonally: Bool {
  red           | "Red"      | false
  blue          | "Blue"     | true
}

pub fn Paint.other(self) -> Paint {
  if self == :red { :blue } else { :red }
}

pub fn column(pixel: Pixel) -> Coordinate { pixel % side }
pub fn row(pixel: Pixel) -> Coordinate { pixel / side }

pub fn at(x: Coordinate, y: Coordinate) -> Pixel {
  claim column(result) == x and row(result) == y

  y * side + x
}

// Returns none for a place that's off the sheet.
pub fn find(x: Int, y: Int) -> Pixel? { at(try Coordinate.of(x), try Coordinate.of(y)) }

// How many steps it is from one pixel to another, if diagonal steps are allowed.
pub fn distance(a: Pixel, b: Pixel) -> Int {
  claim (result <= 1) == (a == b or touches(:blue, a, b))

  max((column(a) - column(b)).abs(), (row(a) - row(b)).abs())
}

// The adjacency rule. Both paints pass through a shared edge, and Blue through a shared corner too.
pub spec fn touches(paint: Paint, a: Pixel, b: Pixel) -> Bool {
  across = (column(a) - column(b)).abs()
  down = (row(a) - row(b)).abs()
  across + down == 1 or (paint == :blue and across == 1 and down == 1)
}

pub fn neighbors(paint: Paint, pixel: Pixel) -> List<Pixel> {
  claim every other: Pixel { result.has(other) == touches(paint, pixel, other) }

  (has_left, has_right) = (column(pixel) > 0, column(pixel) < side - 1)
  (has_above, has_below) = (row(pixel) > 0, row(pixel) < side - 1)
  var found = List<Pixel>()
  if has_left { found.push(pixel - 1) }
  if has_right { found.push(pixel + 1) }
  if has_above { found.push(pixel - side) }
  if has_below { found.push(pixel + side) }
  if paint.slips_diagonally {
    if has_above and has_left { found.push(pixel - side - 1) }
    if has_above and has_right { found.push(pixel - side + 1) }
    if has_below and has_left { found.push(pixel + side - 1) }
    if has_below and has_right { found.push(pixel + side + 1) }
  }

  found
}

// The drawing with one pixel drawn if it was clear, or erased if it was ink.
pub fn flipped(drawing: Drawing, pixel: Pixel) -> Drawing {
  claim every other: Pixel { (result[other] != drawing[other]) == (other == pixel) }

  var changed = copy drawing
  changed[pixel] = not drawing[pixel]
  changed
}
