// A canvas that shows a scene.
import browser
import ../rules/grid { Paint, Pixel, find, side }
import ./buckets { draw_bucket }
import ./leak_marks { draw_leaks }
import ./overlays { draw_cursor, draw_fences, draw_numbers }
import ./scene { Scene }
import ./sheet { Pen, draw_ink, draw_paper, draw_ruling, draw_wash }

// CSS sets the canvas's width, and its resolution follows that.
pub view Board(scene: Scene, ...canvas) {
  var pen: Pen? = none

  // How many of the canvas's pixels go across one of the picture's. A whole number leaves no seams.
  var zoom = 0

  fn watch(element: HTMLCanvasElement) {
    @pen = element.get_context("2d")
    @zoom = zoom_for(element)
    ResizeObserver(_ => @zoom = zoom_for(element)).observe(element)
  }

  task repaint {
    restart on scene, @zoom

    if @pen is some(pen) { draw(pen, scene, @zoom) }
  }

  <canvas style.aspect-ratio="1" on.mount={watch(element)} ...></canvas>
}

fn zoom_for(element: HTMLCanvasElement) -> Int {
  (F64(element.client_width) * window.device_pixel_ratio / F64(side)).ceil().to_int_clamped(4, 80)
}

fn draw(pen: Pen, scene: Scene, zoom: Int) {
  if pen.canvas.width != side * zoom {
    pen.canvas.width = side * zoom
    pen.canvas.height = side * zoom
  }

  pen.reset_transform()
  pen.scale(zoom, zoom)
  draw_paper(pen)
  draw_wash(pen, scene.picture.drawing, scene.wash)
  draw_ruling(pen)
  if scene.wash is :preview(_, _) { draw_fences(pen, scene.edits) }
  draw_ink(pen, scene.picture.drawing)
  for paint in Paint.all { draw_bucket(pen, scene.picture.bucket(paint), scene.wash) }
  draw_leaks(pen, scene)
  draw_numbers(pen, scene.picture.drawing, scene.edits)
  if scene.cursor is some(cursor) { draw_cursor(pen, cursor) }
}
