// Paints a picture on a canvas whose unit is one of the picture's pixels.
import browser
import ../rules/drops { Drop }
import ../rules/fill { Fill }
import ../rules/grid { Drawing, Pixel, column, find, pixel_count, row, side }
import ./colors
import ./scene { Wash, tick_at }

pub type Pen = CanvasRenderingContext2D

pub fn left(pixel: Pixel) -> F64 { F64(column(pixel)) }
pub fn top(pixel: Pixel) -> F64 { F64(row(pixel)) }

pub fn draw_paper(pen: Pen) {
  pen.fill_style = colors.paper
  pen.fill_rect(0, 0, side, side)
}

pub fn draw_ruling(pen: Pen) {
  pen.fill_style = colors.rule_line
  for line in 1..side {
    pen.fill_rect(F64(line) - 0.02, 0, 0.04, side)
    pen.fill_rect(0, F64(line) - 0.02, side, 0.04)
  }
}

pub fn draw_wash(pen: Pen, drawing: Drawing, wash: Wash) {
  for pixel in 0..pixel_count {
    match wash {
      :preview(fill, before) => draw_preview(pen, drawing, pixel, fill, before)
      :poured(fill, clock) => if fill.drop_at(pixel, tick_at(clock)) is some(drop) {
        draw_drop(pen, drawing, pixel, drop, clock)
      }
    }
  }
}

fn draw_preview(pen: Pen, drawing: Drawing, pixel: Pixel, fill: Fill, before: Fill) {
  if fill.drops[pixel] is some(drop) {
    pen.fill_style =
      colors.banded(drop, if before.owner(pixel) == drop.paint { 84.0 } else { 69.0 })
    flood_pixel(pen, drawing, pixel)
  } else if before.owner(pixel) is some(loser) {
    pen.fill_style = colors.shade(loser, 82.0)
    pen.fill_rect(left(pixel) + 0.35, top(pixel) + 0.35, 0.3, 0.3)
  }
}

// A drop swells during its own tick, and glistens for a few ticks afterward.
fn draw_drop(pen: Pen, drawing: Drawing, pixel: Pixel, drop: Drop, clock: F64) {
  age = clock - F64(drop.tick)
  pen.fill_style = colors.banded(drop, 55.0 + 20.0 * (1.0 - age / 3.0).clamp(0.0, 1.0))
  if age >= 0.0 { return flood_pixel(pen, drawing, pixel) }
  margin = -0.35 * age
  width = 1.0 - 2.0 * margin
  pen.begin_path()
  pen.round_rect(left(pixel) + margin, top(pixel) + margin, width, width, -age * width)
  pen.fill()
}

pub const sides = [(0, -1), (1, 0), (0, 1), (-1, 0)]

// The paint also tucks under the ink beside it, to meet that ink's rounded corners.
fn flood_pixel(pen: Pen, drawing: Drawing, pixel: Pixel) {
  pen.fill_rect(left(pixel), top(pixel), 1, 1)
  (x, y) = (left(pixel) + 0.5, top(pixel) + 0.5)
  for (dx, dy) in sides {
    if is_clear(drawing, pixel, dx, dy) { continue }
    pen.begin_path()
    pen.move_to(x + F64(dx + dy) / 2.0, y + F64(dy + dx) / 2.0)
    pen.line_to(x + F64(dx), y + F64(dy))
    pen.line_to(x + F64(dx - dy) / 2.0, y + F64(dy - dx) / 2.0)
    pen.fill()
  }
}

// Ink is rounded at its free corners, which opens a visible gap wherever Blue could slip through.
pub fn draw_ink(pen: Pen, drawing: Drawing) {
  pen.fill_style = colors.ink
  for pixel in 0..pixel_count {
    if not drawing[pixel] { continue }
    pen.begin_path()
    pen.round_rect(left(pixel), top(pixel), 1, 1, [
      rounding(drawing, pixel, -1, -1),
      rounding(drawing, pixel, 1, -1),
      rounding(drawing, pixel, 1, 1),
      rounding(drawing, pixel, -1, 1),
    ])
    pen.fill()
  }
}

fn rounding(drawing: Drawing, pixel: Pixel, dx: Int, dy: Int) -> F64 {
  if is_clear(drawing, pixel, dx, 0) and is_clear(drawing, pixel, 0, dy) { 0.26 } else { 0.0 }
}

fn is_clear(drawing: Drawing, pixel: Pixel, dx: Int, dy: Int) -> Bool {
  find(column(pixel) + dx, row(pixel) + dy) is some(next) and not drawing[next]
}
