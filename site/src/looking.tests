// Ways for a page test to look at the canvas.
import test_tabs { BrowserTab, css }

pub fn sheet() -> Text { css("canvas.sheet") }

// Where a place in the picture is on the canvas, counting in the picture's pixels.
pub fn spot(tab: BrowserTab, x: F64, y: F64) -> (F64, F64) {
  zoom = tab.bounding_box(sheet()).width / 28.0
  (x * zoom, y * zoom)
}

// What shows at a place: # for ink, r or b for pale paint, R or B for strong paint, or else a dot.
pub fn seen_at(tab: BrowserTab, x: F64, y: F64) -> Text {
  (across, down) = spot(tab, x, y)
  color = tab.color_at(sheet(), across, down)
  if max(color.r, color.b) < 80 { return "#" }
  if color.r - color.b > 30 {
    return if color.b < 145 { "R" } else { "r" }
  }

  if color.b - color.r > 30 {
    return if color.r < 145 { "B" } else { "b" }
  }

  "."
}

// A row of the picture. This looks near each pixel's edge, to miss any marker in its middle.
pub fn seen_row(tab: BrowserTab, y: Int, from: Int = 0, to: Int = 28) -> Text {
  List.filled_by(to - from, i => seen_at(tab, F64(from + i) + 0.5, F64(y) + 0.17)).join("")
}
