// Lines, boxes and ovals, as the pixels that they ink. Any part that's off the sheet is left out.
import ./grid { Pixel, find }

pub data Point { x: Int, y: Int }

pub type Shape = line | box | oval

// The shape's outline, where `from` and `to` are a line's ends or two opposite corners.
pub fn outline(shape: Shape, from: Point, to: Point) -> List<Pixel> {
  points = match shape {
    :line => line(from, to)
    :box => box(from, to)
    :oval => oval(from, to)
  }

  points.filter_map(point => find(point.x, point.y))
}

// A slanted line's pixels meet at their corners, so it stops Red and not Blue.
fn line(from: Point, to: Point) -> List<Point> {
  steps = max((to.x - from.x).abs(), (to.y - from.y).abs())
  if steps == 0 { return [from] }
  List.filled_by(steps + 1, step => Point {
    x: between(from.x, to.x, step, steps),
    y: between(from.y, to.y, step, steps),
  })
}

fn between(start: Int, end: Int, step: Int, steps: Int) -> Int {
  start + (2 * (end - start) * step + steps).floor_div(2 * steps)
}

fn box(from: Point, to: Point) -> List<Point> {
  (across, down) = (Point { x: to.x, y: from.y }, Point { x: from.x, y: to.y })
  line(from, across) + line(across, to) + line(to, down) + line(down, from)
}

// The pixels that are inside the oval, and share an edge with one that's outside it.
fn oval(from: Point, to: Point) -> List<Point> {
  var rim = List<Point>()
  for y in min(from.y, to.y)..=max(from.y, to.y) {
    for x in min(from.x, to.x)..=max(from.x, to.x) {
      is_deep = is_inside(from, to, x - 1, y)
        and is_inside(from, to, x + 1, y)
        and is_inside(from, to, x, y - 1)
        and is_inside(from, to, x, y + 1)
      if is_inside(from, to, x, y) and not is_deep { rim.push(Point { x, y }) }
    }
  }

  rim
}

// Lengths are doubled, so that the oval's center is a whole number.
fn is_inside(from: Point, to: Point, x: Int, y: Int) -> Bool {
  (width, height) = ((to.x - from.x).abs() + 1, (to.y - from.y).abs() + 1)
  (dx, dy) = (2 * x - from.x - to.x, 2 * y - from.y - to.y)
  (dx * height).pow(2) + (dy * width).pow(2) <= (width * height).pow(2)
}
