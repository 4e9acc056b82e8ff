// What goes on top of a picture: the edits' fences and numbers, labels and the cursor.
import browser
import ../rules/duel { author }
import ../rules/grid { Drawing, Pixel }
import ./colors
import ./scene { Cursor }
import ./sheet { Pen, left, top }

// Fences off the pixels that each edit has fixed.
pub fn draw_fences(pen: Pen, edits: [Pixel]) {
  pen.save()
  pen.set_line_dash([0.22, 0.16])
  pen.line_width = 0.08
  pen.fill_style = "rgb(33 28 51 / 0.06)"
  for position, pixel in edits {
    trace_square(pen, pixel, 2.9, 0.3)
    pen.stroke_style = colors.deep(author(position))
    pen.fill()
    pen.stroke()
  }

  pen.restore()
}

pub fn draw_numbers(pen: Pen, drawing: Drawing, edits: [Pixel]) {
  for position, pixel in edits {
    color = if drawing[pixel] { colors.shade(author(position), 78.0) } else { colors.ink }
    draw_label(pen, pixel, "{position + 1}", color)
  }
}

// Browsers won't draw a font that's under a pixel high, so this shrinks a larger one.
pub fn draw_label(pen: Pen, pixel: Pixel, label: Str, color: Str) {
  pen.save()
  pen.translate(left(pixel) + 0.5, top(pixel) + 0.54)
  pen.scale(0.03, 0.03)
  pen.text_align = :center
  pen.text_baseline = :middle
  pen.font = "bold 20px system-ui, sans-serif"
  pen.fill_style = color
  pen.fill_text(label, 0, 0)
  pen.restore()
}

pub fn draw_cursor(pen: Pen, cursor: Cursor) {
  trace_square(pen, cursor.pixel, 1.3, 0.26)
  outline(pen, cursor.paint.map(paint => colors.deep(paint)) else "#8b879a", 0.16)
}

fn trace_square(pen: Pen, pixel: Pixel, width: F64, radius: F64) {
  margin = (width - 1.0) / 2.0
  pen.begin_path()
  pen.round_rect(left(pixel) - margin, top(pixel) - margin, width, width, radius)
}

// Strokes the path with a white border, so that it shows on both ink and paint.
fn outline(pen: Pen, color: Str, width: F64) {
  pen.line_width = width + 0.12
  pen.stroke_style = "white"
  pen.stroke()
  pen.line_width = width
  pen.stroke_style = color
  pen.stroke()
}
