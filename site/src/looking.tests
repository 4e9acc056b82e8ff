// Ways for a page test to play a duel, and to look at the canvas. A place is a column and a row,
// counting from 1 as the page does.
import json
import test_tabs { BrowserTab, TestColor, css, open_tab }
import ./duel/saved { SavedDuel }
import ./duel/seats { Seats }
import ./rules/code { encode }
import ./rules/gallery { Exhibit }
import ./rules/grid { at }

// Opens a duel on the cottage between two people.
pub fn open_for_two() -> BrowserTab {
  tab = open_tab("/")
  tab.click("New duel")
  tab.click("A friend")
  tab.click("Start")
  tab
}

// The save of a duel whose edits were made along the bottom row.
pub fn save_of(exhibit: Exhibit, edits: Int, seats: Seats = Seats { rival: none }) -> Text {
  json.encode(SavedDuel {
    picture: encode(exhibit.picture()),
    edits: List.filled_by(edits, x => at(2 * x, 27)),
    seats,
  })
}

pub fn sheet() -> Text { css("canvas.sheet") }

// Where a place is on the canvas. `across` and `down` are shares of its pixel.
pub fn spot(
  tab: BrowserTab,
  column: Int,
  row: Int,
  across: F64 = 0.5,
  down: F64 = 0.5,
) -> (F64, F64) {
  zoom = tab.bounding_box(sheet()).width / 28.0
  ((F64(column - 1) + across) * zoom, (F64(row - 1) + down) * zoom)
}

pub fn seen_at(tab: BrowserTab, column: Int, row: Int, across: F64 = 0.5, down: F64 = 0.5) -> Text {
  (x, y) = spot(tab, column, row, across: across, down: down)
  sight_of(tab.color_at(sheet(), x, y))
}

// What a color shows: # for ink, r or b for pale paint, R or B for strong paint, or else a dot.
pub fn sight_of(color: TestColor) -> Text {
  if max(color.r, color.b) < 80 { return "#" }
  if color.r - color.b > 30 {
    return if color.b < 145 { "R" } else { "r" }
  }

  if color.b - color.r > 30 {
    return if color.r < 145 { "B" } else { "b" }
  }

  "."
}

// A row of the picture. This looks near each pixel's edge, to miss any marker in its middle.
pub fn seen_row(tab: BrowserTab, row: Int, from: Int = 1, to: Int = 28) -> Text {
  List.filled_by(to - from + 1, i => seen_at(tab, from + i, row, down: 0.17)).join("")
}

pub fn point_at(tab: BrowserTab, column: Int, row: Int) {
  (x, y) = spot(tab, column, row)
  tab.point_at(sheet(), x, y)
}

pub fn click_at(tab: BrowserTab, column: Int, row: Int) {
  point_at(tab, column, row)
  tab.pointer_down()
  tab.pointer_up()
}

pub fn drag(tab: BrowserTab, path: [(Int, Int)]) {
  for i, (column, row) in path {
    point_at(tab, column, row)
    if i == 0 { tab.pointer_down() }
  }

  tab.pointer_up()
  tab.hover(css("h1"))
}

// A wall along the eleventh row of a blank sheet, which gives Red 476 and Blue 280.
pub fn draw_wall(tab: BrowserTab) {
  for button in ["Draw", "Clear"] { tab.click(button) }
  drag(tab, [(1, 11), (28, 11)])
}

pub fn touch_at(tab: BrowserTab, column: Int, row: Int) {
  (x, y) = spot(tab, column, row)
  tab.finger_down(sheet(), x, y)
}

pub fn tap_at(tab: BrowserTab, column: Int, row: Int) {
  touch_at(tab, column, row)
  tab.finger_up()
}

// Red's figure and then Blue's, each with any change that the aim would make.
pub fn figures(tab: BrowserTab) -> List<Text> { tab.texts(css(".figures > *")) }

pub fn turn(tab: BrowserTab) -> Text { tab.texts(css(".turn h2, .turn p")).join(" / ") }

pub fn balance(tab: BrowserTab) -> Text { tab.texts(css(".balance h2"))[0] }
