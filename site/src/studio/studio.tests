import json
import test_tabs { BrowserTab, open_tab }
import ../rules/code { decode_draft }
import ../rules/grid { column, pixel_count, row }
import ../testing/looking { balance, chosen_tiles, figures, seen_row, sheet, spot }
import ../testing/playing { drag, point_at, touch_at }

with test_tabs

// The blank sheet has Red's bucket at (4, 25) and Blue's at (25, 4).
fn open_blank() -> BrowserTab {
  tab = open_tab("/")
  tab.click("Draw")
  tab.click("Clear")
  tab
}

fn ink_in_row(tab: BrowserTab, y: Int) -> Text {
  seen_row(tab, y, to: 8).replace("r", ".").replace("b", ".")
}

// All the ink in the drawing that's saved.
fn inked_places(tab: BrowserTab) -> List<(Int, Int)> {
  code = json.decode<Text>(tab.stored(:local, "drawing") else panic("nothing is saved"))
  draft = decode_draft(code) else panic("the save is damaged")
  var places = List<(Int, Int)>()
  for pixel in 0..pixel_count {
    if draft.drawing[pixel] { places.push((column(pixel) + 1, row(pixel) + 1)) }
  }

  places
}

test "a wall across the sheet splits it, and can be dueled on" {
  tab = open_blank()
  drag(tab, [(1, 11), (28, 11)])
  expect balance(tab) == "Red 476, Blue 280"
  tab.click("Duel on this drawing")
  expect chosen_tiles(tab) == ["Your drawing"]
  tab.click("Start")
  expect figures(tab) == ["476", "280"]
}

test "a shape follows the drag, and leaves nothing of its earlier sizes" {
  tab = open_blank()
  tab.click("Box")
  drag(tab, [(2, 2), (8, 8), (5, 4)])
  expect [2, 3, 4, 8].map(y => ink_in_row(tab, y))
    == [".####...", ".#..#...", ".####...", "........"]
}

test "a line, a diamond and an oval each change the balance of a cleared sheet" {
  set_time_limit(120s)
  tab = open_tab("/")
  tab.click("Draw")
  expect balance(tab) == "Red 261, Blue 296"
  for (tool, from, to, due) in [
    ("Line", (1, 1), (28, 28), "Red 378, Blue 378"),
    ("Diamond", (10, 10), (18, 18), "Red 466, Blue 302"),
    ("Oval", (12, 12), (16, 16), "Red 477, Blue 295"),
  ] {
    for button in ["Clear", tool] { tab.click(button) }
    drag(tab, [from, to])
    expect balance(tab) == due
  }
}

test "a stroke is one step to undo and redo" {
  tab = open_blank()
  drag(tab, [(2, 2), (4, 2), (6, 2)])
  tab.click("Eraser")
  drag(tab, [(4, 2)])
  expect ink_in_row(tab, 2) == ".##.##.."
  tab.press("ctrl+z")
  expect ink_in_row(tab, 2) == ".#####.."
  tab.click("Undo")
  expect ink_in_row(tab, 2) == "........"
  tab.click("Redo")
  expect ink_in_row(tab, 2) == ".#####.."
}

test "a bucket can be dragged, and draws no ink on its way" {
  tab = open_blank()
  drag(tab, [(1, 11), (28, 11)])
  drag(tab, [(25, 4), (25, 16)])
  drag(tab, [(4, 25), (4, 13), (4, 5)])
  expect balance(tab) == "Red 280, Blue 476"
}

test "an interrupted touch draws nothing, and a second finger is ignored" {
  tab = open_blank()
  touch_at(tab, 2, 2)
  tab.cancel_touch()
  touch_at(tab, 4, 2)
  (x, y) = spot(tab, 7, 2)
  tab.finger_down(sheet(), x, y, finger: 2)
  tab.finger_up(finger: 2)
  tab.finger_up()
  expect ink_in_row(tab, 2) == "...#...."
}

test "the keyboard draws between two presses of Enter, unless Escape calls it off" {
  tab = open_blank()
  tab.focus(sheet())
  for key in ["shift+left", "shift+left", "enter", "left", "escape"] { tab.press(key) }
  for key in ["enter", "right", "right", "enter", "shift+down"] { tab.press(key) }
  expect ink_in_row(tab, 15) == "...###.."
}

test "Space starts and ends a stroke too, which is one step" {
  tab = open_blank()
  tab.focus(sheet())
  for key in ["space", "right", "right", "space", "down"] { tab.press(key) }
  expect balance(tab) == "Red 489, Blue 292"
  expect inked_places(tab) == [(15, 15), (16, 15), (17, 15)]
  tab.click("Undo")
  expect balance(tab) == "Red 490, Blue 294"
}

test "the duel's picture can be taken up, and its delay changed" {
  tab = open_blank()
  tab.click("Start from the duel's picture")
  expect balance(tab) == "Red 180, Blue 262" and tab.is_visible("Blue pours 13 ticks late")
  tab.type("Blue's delay", "20")
  expect balance(tab) == "Red 207, Blue 170"
  tab.click("Choose the fairest delay")
  expect balance(tab) == "Red 188, Blue 189" and tab.is_visible("Blue pours 15 ticks late")
}

test "the drawing outlasts a reload, and follows another tab" {
  tab = open_blank()
  drag(tab, [(2, 2), (4, 2)])
  other = open_tab("/")
  other.click("Draw")
  drag(other, [(6, 2)])
  expect ink_in_row(tab, 2) == ".###.#.." and tab.is_disabled("Undo")
  tab.reload()
  tab.click("Draw")
  expect ink_in_row(tab, 2) == ".###.#.."
}

test "ink that a bucket stands on outlasts a reload" {
  tab = open_blank()
  drag(tab, [(1, 11), (28, 11)])
  drag(tab, [(4, 25), (4, 11)])
  tab.reload()
  tab.click("Draw")
  drag(tab, [(4, 11), (4, 25)])
  expect ink_in_row(tab, 11) == "########"
}

test "holding Enter puts the tool down once" {
  tab = open_blank()
  tab.focus(sheet())
  for key in ["shift+left", "shift+left"] { tab.press(key) }
  tab.key_down("enter")
  tab.key_repeat("enter")
  tab.key_up("enter")
  for key in ["right", "enter", "shift+down"] { tab.press(key) }
  expect ink_in_row(tab, 15) == "....##.."
}

// The keyboard has drawn from (5, 15) to (7, 15), and its pencil is still down.
fn open_mid_stroke() -> BrowserTab {
  tab = open_blank()
  tab.focus(sheet())
  for key in ["shift+left", "shift+left", "enter", "right", "right"] { tab.press(key) }
  tab
}

test "a click keeps the keyboard's unfinished stroke, as a step of its own" {
  tab = open_mid_stroke()
  drag(tab, [(2, 15)])
  expect ink_in_row(tab, 15) == ".#..###."
  tab.click("Undo")
  expect ink_in_row(tab, 15) == "....###."
}

test "Redo keeps an unfinished stroke" {
  tab = open_mid_stroke()
  for key in ["ctrl+shift+z", "shift+down"] { tab.press(key) }
  expect ink_in_row(tab, 15) == "....###."
}

test "a reload keeps an unfinished stroke" {
  tab = open_mid_stroke()
  tab.reload()
  tab.click("Draw")
  expect ink_in_row(tab, 15) == "....###."
}

test "a stroke that was called off stays gone after a reload" {
  tab = open_mid_stroke()
  tab.press(each("escape", "ctrl+z"))
  tab.reload()
  tab.click("Draw")
  expect ink_in_row(tab, 15) == "........"
}

test "nudging the mouse doesn't bend the keyboard's stroke" {
  tab = open_mid_stroke()
  point_at(tab, 7, 3)
  for key in ["right", "enter", "shift+down"] { tab.press(key) }
  expect [9, 15].map(y => ink_in_row(tab, y)) == ["........", "....####"]
}

test "the keys for Undo and Redo work wherever the focus is, but only on the Draw screen" {
  tab = open_blank()
  drag(tab, [(2, 2)])
  tab.click("Duel")
  tab.press("ctrl+z")
  tab.click("Draw")
  for control in ["Draw", "Copy a link to this picture", "New duel", "Eraser", "Blue's delay"] {
    expect ink_in_row(tab, 2) == ".#......"
    tab.press_in(control, "ctrl+z")
    expect ink_in_row(tab, 2) == "........"
    tab.press_in(control, "ctrl+shift+z")
  }
}
