// Ways for a page test to play a duel, and to look at the canvas.
import json
import test_tabs { BrowserTab, TestColor, css, open_tab }
import ./duel/saved { SavedDuel }
import ./duel/seats { Seats }
import ./rules/code { encode }
import ./rules/gallery { Exhibit }
import ./rules/grid { at }

// Opens a duel on the cottage between two people.
pub fn open_for_two() -> BrowserTab {
  tab = open_tab("/")
  tab.click("New duel")
  tab.click("A friend")
  tab.click("Start")
  tab
}

// The save of a duel whose edits were made along the bottom row.
pub fn save_of(exhibit: Exhibit, edits: Int, seats: Seats = Seats { rival: none }) -> Text {
  json.encode(SavedDuel {
    picture: encode(exhibit.picture()),
    edits: List.filled_by(edits, x => at(2 * x, 27)),
    seats,
  })
}

pub fn sheet() -> Text { css("canvas.sheet") }

// Where a place in the picture is on the canvas, counting in the picture's pixels.
pub fn spot(tab: BrowserTab, x: F64, y: F64) -> (F64, F64) {
  zoom = tab.bounding_box(sheet()).width / 28.0
  (x * zoom, y * zoom)
}

pub fn seen_at(tab: BrowserTab, x: F64, y: F64) -> Text {
  (across, down) = spot(tab, x, y)
  sight_of(tab.color_at(sheet(), across, down))
}

// What a color shows: # for ink, r or b for pale paint, R or B for strong paint, or else a dot.
pub fn sight_of(color: TestColor) -> Text {
  if max(color.r, color.b) < 80 { return "#" }
  if color.r - color.b > 30 {
    return if color.b < 145 { "R" } else { "r" }
  }

  if color.b - color.r > 30 {
    return if color.r < 145 { "B" } else { "b" }
  }

  "."
}

// A row of the picture. This looks near each pixel's edge, to miss any marker in its middle.
pub fn seen_row(tab: BrowserTab, y: Int, from: Int = 0, to: Int = 28) -> Text {
  List.filled_by(to - from, i => seen_at(tab, F64(from + i) + 0.5, F64(y) + 0.17)).join("")
}

pub fn point_at(tab: BrowserTab, x: Int, y: Int) {
  (across, down) = spot(tab, F64(x) + 0.5, F64(y) + 0.5)
  tab.point_at(sheet(), across, down)
}

pub fn click_at(tab: BrowserTab, x: Int, y: Int) {
  point_at(tab, x, y)
  tab.pointer_down()
  tab.pointer_up()
}

pub fn drag(tab: BrowserTab, path: [(Int, Int)]) {
  for i, (x, y) in path {
    point_at(tab, x, y)
    if i == 0 { tab.pointer_down() }
  }

  tab.pointer_up()
  tab.hover(css("h1"))
}

// A wall along the eleventh row of a blank sheet, which gives Red 476 and Blue 280.
pub fn draw_wall(tab: BrowserTab) {
  for button in ["Draw", "Clear"] { tab.click(button) }
  drag(tab, [(0, 10), (27, 10)])
}

pub fn touch_at(tab: BrowserTab, x: Int, y: Int) {
  (across, down) = spot(tab, F64(x) + 0.5, F64(y) + 0.5)
  tab.finger_down(sheet(), across, down)
}

pub fn tap_at(tab: BrowserTab, x: Int, y: Int) {
  touch_at(tab, x, y)
  tab.finger_up()
}

// Red's figure and then Blue's, each with any change that the aim would make.
pub fn figures(tab: BrowserTab) -> List<Text> { tab.texts(css(".figures > *")) }

pub fn turn(tab: BrowserTab) -> Text { tab.texts(css(".turn h2, .turn p")).join(" / ") }

pub fn balance(tab: BrowserTab) -> Text { tab.texts(css(".balance h2"))[0] }
