// The two paint buckets, which tip over when they pour.
import browser
import math { pi, tau }
import ../rules/drops { Bucket }
import ../rules/grid { Paint }
import ./colors
import ./scene { Wash }
import ./sheet { Pen, left, top }

pub fn draw_bucket(pen: Pen, bucket: Bucket, wash: Wash) {
  pen.save()
  pen.translate(left(bucket.pixel) + 0.5, top(bucket.pixel) + 0.5)
  draw_pad(pen, bucket.paint)
  if wash is :poured(_, clock) {
    ticks_to_wait = F64(bucket.delay) - clock
    if bucket.delay > 0 {
      draw_countdown(pen, bucket.paint, ticks_to_wait / F64(bucket.delay))
    }

    pen.rotate(-0.9 * (1.0 - ticks_to_wait).clamp(0.0, 1.0))
  }

  draw_can(pen, bucket.paint)
  pen.restore()
}

fn draw_pad(pen: Pen, paint: Paint) {
  pen.begin_path()
  pen.round_rect(-1.42, -1.42, 2.84, 2.84, 0.6)
  pen.fill_style = "rgb(255 255 255 / 0.5)"
  pen.fill()
  pen.line_width = 0.07
  pen.stroke_style = colors.solid(paint)
  pen.stroke()
}

fn draw_countdown(pen: Pen, paint: Paint, share_left: F64) {
  if share_left <= 0.0 { return }
  pen.begin_path()
  pen.move_to(0, 0)
  pen.arc(0, 0, 1.3, -pi / 2.0, -pi / 2.0 + tau * min(share_left, 1.0))
  pen.fill_style = colors.shade(paint, 78.0)
  pen.fill()
}

fn draw_can(pen: Pen, paint: Paint) {
  pen.line_width = 0.11
  pen.line_join = :round
  pen.stroke_style = colors.ink

  // The handle goes behind the body, and the paint's surface in front of it.
  pen.begin_path()
  pen.ellipse(0, -0.4, 0.76, 0.68, 0, pi, tau)
  pen.stroke()
  pen.begin_path()
  pen.move_to(0.76, -0.4)
  pen.ellipse(0, 0.8, 0.6, 0.2, 0, 0, pi)
  pen.line_to(-0.76, -0.4)
  fill_and_stroke(pen, "white")
  pen.begin_path()
  pen.ellipse(0, -0.4, 0.76, 0.26, 0, 0, tau)
  fill_and_stroke(pen, colors.solid(paint))
  draw_emblem(pen, paint)
}

fn fill_and_stroke(pen: Pen, color: Str) {
  pen.fill_style = color
  pen.fill()
  pen.stroke()
}

// The emblem is a pixel, with each neighbor that the paint can flow to.
fn draw_emblem(pen: Pen, paint: Paint) {
  for dy in -1..=1 {
    for dx in -1..=1 {
      if dx != 0 and dy != 0 and not paint.slips_diagonally { continue }
      pen.fill_style = if dx == 0 and dy == 0 { colors.ink } else { colors.solid(paint) }
      pen.fill_rect(0.26 * F64(dx) - 0.1, 0.26 * F64(dy) + 0.3, 0.2, 0.2)
    }
  }
}
