// Turns the pointer's and the arrow keys' events into places on the sheet.
import ../rules/grid { Pixel, at, column, find, row, side }
import ../rules/shapes { Point }

// The point is off the sheet if a drag has left it.
pub fn point_under(event: PointerEvent) -> Point {
  Point { x: coordinate(event.x, event.width), y: coordinate(event.y, event.height) }
}

fn coordinate(offset: F64, extent: F64) -> Int {
  (offset / extent * F64(side)).floor().to_int_clamped(-side, 2 * side)
}

pub fn pixel_under(event: PointerEvent) -> Pixel? {
  point = point_under(event)
  find(point.x, point.y)
}

// Where an arrow key takes the cursor, which is five times as far with Shift. It's none for any
// other key.
pub fn moved_by_key(pixel: Pixel, event: KeyEvent) -> Pixel? {
  (dx, dy) = match event.key {
    "ArrowLeft" => (-1, 0)
    "ArrowRight" => (1, 0)
    "ArrowUp" => (0, -1)
    "ArrowDown" => (0, 1)
    else => return none
  }

  stride = if event.shift { 5 } else { 1 }
  at(
    (column(pixel) + dx * stride).clamp(0, side - 1),
    (row(pixel) + dy * stride).clamp(0, side - 1),
  )
}
