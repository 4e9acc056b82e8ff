// Marks the leaks, each in the color of the player who would gain by it, or else in gray.
import browser
import math { pi, tau }
import ../rules/grid { column, find, row }
import ../rules/leaks { Leak }
import ../rules/survey { Mark }
import ../rules/tips { Tip }
import ./colors
import ./overlays { draw_label }
import ./scene { Scene, letter }
import ./sheet { Pen, left, sides, top }

// The best leaks have a letter and the rest a pip. One that's under the cursor shows its area
// instead.
pub fn draw_leaks(pen: Pen, scene: Scene) {
  aim = scene.cursor?.pixel
  for mark in scene.marks {
    if mark.pixel == aim {
      for leak in mark.leaks { draw_area(pen, leak) }
    } else {
      draw_pip(pen, mark)
    }
  }

  for position, tip in scene.tips {
    if tip.leak.pixel != aim { draw_tip(pen, tip, letter(position)) }
  }
}

// Red's pip is a square, Blue's is a diamond, and a neutral one is a dash.
fn draw_pip(pen: Pen, mark: Mark) {
  pen.save()
  pen.translate(left(mark.pixel) + 0.5, top(mark.pixel) + 0.5)
  if mark.player is some(player) {
    if player == :blue { pen.rotate(pi / 4.0) }
    pen.fill_style = colors.shade(player, 58.0)
    pen.fill_rect(-0.085, -0.085, 0.17, 0.17)
  } else {
    pen.fill_style = colors.neutral
    pen.fill_rect(-0.11, -0.045, 0.22, 0.09)
  }

  pen.restore()
}

fn draw_tip(pen: Pen, tip: Tip, label: Str) {
  pen.begin_path()
  pen.arc(left(tip.leak.pixel) + 0.5, top(tip.leak.pixel) + 0.5, 0.44, 0, tau)
  pen.fill_style = colors.deep(tip.player)
  pen.fill()
  pen.line_width = 0.08
  pen.stroke_style = "white"
  pen.stroke()
  draw_label(pen, tip.leak.pixel, label, "white")
}

fn draw_area(pen: Pen, leak: Leak) {
  area = Set.of(leak.area)
  pen.begin_path()
  for pixel in leak.area {
    for (dx, dy) in sides {
      if find(column(pixel) + dx, row(pixel) + dy) is some(next) and area.has(next) { continue }
      (x, y) = (left(pixel) + 0.5, top(pixel) + 0.5)
      pen.move_to(x + F64(dx + dy) / 2.0, y + F64(dy + dx) / 2.0)
      pen.line_to(x + F64(dx - dy) / 2.0, y + F64(dy - dx) / 2.0)
    }
  }

  pen.line_cap = :square
  pen.line_width = 0.14
  pen.stroke_style = colors.solid(leak.paint)
  pen.stroke()
  pen.line_cap = :butt
}
