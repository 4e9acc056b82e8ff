// Simple shapes, as the pixels that they ink. Any part that's off the sheet is left out.
import ./grid { Pixel, column, find, pixel_count, row }

pub data Point { x: Int, y: Int }

pub type Form = box | oval | diamond | house

// A form that's stretched between two opposite corners.
pub data Shape { form: Form, from: Point, to: Point }

// A slanted line's pixels meet at their corners, so it stops Red and not Blue.
pub fn line(from: Point, to: Point) -> List<Pixel> {
  steps = max((to.x - from.x).abs(), (to.y - from.y).abs())
  places = List.filled_by(
    steps + 1,
    step => find(between(from.x, to.x, step, steps), between(from.y, to.y, step, steps)),
  )
  places.filter_map(place => place)
}

fn between(start: Int, end: Int, step: Int, steps: Int) -> Int {
  if steps == 0 { return start }
  start + (2 * (end - start) * step + steps).floor_div(2 * steps)
}

// All the pixels that the shape covers, including its outline.
pub fn Shape.body(self) -> List<Pixel> {
  var pixels = List<Pixel>()
  for pixel in 0..pixel_count {
    if @covers(column(pixel), row(pixel)) { pixels.push(pixel) }
  }

  pixels
}

// The pixels that are in the shape, and share an edge with a place that isn't.
pub fn Shape.outline(self) -> List<Pixel> {
  @body().filter(pixel => not @surrounds(column(pixel), row(pixel)))
}

fn Shape.surrounds(self, x: Int, y: Int) -> Bool {
  @covers(x - 1, y) and @covers(x + 1, y) and @covers(x, y - 1) and @covers(x, y + 1)
}

// Distances from the center are doubled, so that they're whole numbers.
fn Shape.covers(self, x: Int, y: Int) -> Bool {
  (width, height) = ((@to.x - @from.x).abs() + 1, (@to.y - @from.y).abs() + 1)
  (across, down) = ((2 * x - @from.x - @to.x).abs(), (2 * y - @from.y - @to.y).abs())
  if across >= width or down >= height { return false }
  match @form {
    :box => true
    :oval => (across * height).pow(2) + (down * width).pow(2) <= (width * height).pow(2)
    :diamond => across * height + down * width <= width * height
    :house => across <= 2 * (y - min(@from.y, @to.y)) + 1
  }
}
