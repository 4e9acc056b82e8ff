// A canvas that shows a scene.
import browser
import ../rules/grid { Paint, Pixel, find, side }
import ./buckets { draw_bucket }
import ./leak_marks { draw_leaks }
import ./marks { draw_cursor, draw_fences, draw_numbers }
import ./scene { Scene }
import ./sheet { Pen, draw_ink, draw_paper, draw_ruling, draw_wash }

// `zoom` is how many of the canvas's pixels go across one of the picture's. CSS sizes the result.
pub view Board(scene: Scene, zoom: Int = 48, ...canvas) {
  var pen: Pen? = none

  task repaint {
    restart on scene, @pen is none

    if @pen is some(pen) { draw(pen, scene, zoom) }
  }

  <canvas
    width={side * zoom}
    height={side * zoom}
    on.mount={@pen = element.get_context("2d")}
    ...
  ></canvas>
}

fn draw(pen: Pen, scene: Scene, zoom: Int) {
  pen.reset_transform()
  pen.scale(zoom, zoom)
  draw_paper(pen)
  draw_wash(pen, scene.picture.drawing, scene.wash)
  draw_ruling(pen)
  if scene.wash is :preview(_, _) { draw_fences(pen, scene.edits) }
  draw_ink(pen, scene.picture.drawing)
  for paint in Paint.all { draw_bucket(pen, scene.picture.bucket(paint), scene.wash) }
  draw_leaks(pen, scene)
  draw_numbers(pen, scene.picture.drawing, scene.edits)
  if scene.cursor is some(cursor) { draw_cursor(pen, cursor) }
}
