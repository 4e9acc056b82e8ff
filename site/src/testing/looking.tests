// What a page test can see, on the canvas and around it. In every page test a place is a column and
// a row, counting from 1 as the page does.
import test_tabs { BrowserTab, TestColor, css, role }

pub fn sheet() -> Text { css("canvas.sheet") }

// Where a place is on the canvas. `across` and `down` are shares of its pixel.
pub fn spot(
  tab: BrowserTab,
  column: Int,
  row: Int,
  across: F64 = 0.5,
  down: F64 = 0.5,
) -> (F64, F64) {
  zoom = tab.bounding_box(sheet()).width / 28.0
  ((F64(column - 1) + across) * zoom, (F64(row - 1) + down) * zoom)
}

pub fn seen_at(tab: BrowserTab, column: Int, row: Int, across: F64 = 0.5, down: F64 = 0.5) -> Text {
  (x, y) = spot(tab, column, row, across: across, down: down)
  sight_of(tab.color_at(sheet(), x, y))
}

// What a color shows: # for ink, r or b for pale paint, R or B for strong paint, or else a dot.
pub fn sight_of(color: TestColor) -> Text {
  if max(color.r, color.b) < 80 { return "#" }
  if color.r - color.b > 30 {
    return if color.b < 145 { "R" } else { "r" }
  }

  if color.b - color.r > 30 {
    return if color.r < 145 { "B" } else { "b" }
  }

  "."
}

// A row of the picture. This looks near each pixel's edge, to miss any marker in its middle.
pub fn seen_row(tab: BrowserTab, row: Int, from: Int = 1, to: Int = 28) -> Text {
  List.filled_by(to - from + 1, i => seen_at(tab, from + i, row, down: 0.17)).join("")
}

// Red's figure and then Blue's, each with any change that the aim would make.
pub fn figures(tab: BrowserTab) -> List<Text> { tab.texts(css(".figures > *")) }

pub fn turn(tab: BrowserTab) -> Text { tab.texts(css(".turn h2, .turn p")).join(" / ") }

pub fn balance(tab: BrowserTab) -> Text { tab.texts(css(".balance h2"))[0] }

// The score, and whose turn it is or who has won.
pub fn state(tab: BrowserTab) -> Text {
  "{figures(tab).join(" to ")}, {tab.texts(css(".turn h2, .result h2")).join("")}"
}

pub fn notices(tab: BrowserTab) -> List<Text> {
  tab.texts(css(".toast")).map(text => text.replace(" ×", ""))
}

pub fn edits_made(tab: BrowserTab) -> Int { tab.count(css(".pips .spent")) }

pub fn edits_to_come(tab: BrowserTab) -> Int { tab.count(css(".pips i:not(.spent)")) }

// What a screen reader says of Red's pips, and then of Blue's.
pub fn edits_left(tab: BrowserTab) -> List<Text> {
  ["red", "blue"].map(name => tab.name_of(css(".paint-{name} .pips")))
}

pub fn players(tab: BrowserTab) -> List<Text> { tab.texts(css(".player h2")) }

pub fn shown_screen(tab: BrowserTab) -> Text {
  tab.texts(css("[role=tab][aria-selected=true]")).join(", ")
}

pub fn shows_new_duel(tab: BrowserTab) -> Bool { tab.is_visible(role(:dialog, "New duel")) }

pub fn chosen_tiles(tab: BrowserTab) -> List<Text> { tab.texts(css(".picture[aria-pressed=true]")) }

pub fn warns_of_start(tab: BrowserTab) -> Bool {
  tab.is_visible("Start ends your unfinished duel.")
}

pub fn asks_to_replace(tab: BrowserTab) -> Bool {
  tab.count(css("dialog"), showing: "A new tab opens the other duel") == 1
}

pub fn asks_to_play_on(tab: BrowserTab) -> Bool {
  tab.is_visible("That ends your unfinished duel on the Duel screen.")
}
