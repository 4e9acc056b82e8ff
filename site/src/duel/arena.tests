import test_tabs { BrowserTab, css, role }
import ../looking { click_at, figures, open_for_two, point_at, seen_row, sheet, touch_at, turn }

with test_tabs

// These play on the cottage, where Red starts with 180 pixels and Blue with 262. The sun in its top
// right corner has 26 pixels, and (21, 0) is part of its rim.

fn edits_left(tab: BrowserTab) -> List<Text> {
  ["red", "blue"].map(name => tab.name_of(css(".paint-{name} .pips")))
}

test "aiming previews an edit, and leaving the sheet puts everything back" {
  tab = open_for_two()
  expect figures(tab) == ["180", "262"] and seen_row(tab, 2, from: 20) == "r#......"
  point_at(tab, 21, 0)
  expect figures(tab) == ["207", "+27", "262"] and seen_row(tab, 2, from: 20) == "r#RRRRRR"
  expect tab.has_text(css(".turn"), "Blue would lead by 55.") and tab.is_visible("Erase (22, 1)")
  tab.hover(css("h1"))
  expect figures(tab) == ["180", "262"] and seen_row(tab, 2, from: 20) == "r#......"
}

test "a click makes the edit that was previewed, and passes the turn" {
  tab = open_for_two()
  click_at(tab, 21, 0)
  expect figures(tab) == ["207", "262"] and seen_row(tab, 2, from: 20) == "r#rrrrrr"
  expect edits_left(tab) == ["4 edits left", "5 edits left"]
    and turn(tab).starts_with("Blue's turn")
  click_at(tab, 25, 2)
  expect figures(tab) == ["206", "262"] and seen_row(tab, 2, from: 20) == "r#rrr#rr"
}

test "a fixed pixel and a bucket's pad are refused with a reason" {
  tab = open_for_two()
  click_at(tab, 21, 0)
  click_at(tab, each(21, 22), 0)
  expect turn(tab) == "Blue's turn / That's fixed. An edit locks its pixel and the eight around it."
  click_at(tab, 4, 4)
  expect turn(tab) == "Blue's turn / A bucket stands there, so it has to stay clear."
  expect edits_left(tab) == ["4 edits left", "5 edits left"]
}

test "a press that slides off its pixel, or a right click, changes nothing" {
  tab = open_for_two()
  point_at(tab, 21, 0)
  tab.pointer_down()
  point_at(tab, 21, 1)
  tab.pointer_up()
  tab.right_click(sheet())
  expect edits_left(tab) == ["5 edits left", "5 edits left"]
}

test "a finger aims with one touch, and edits with a second or with the button" {
  tab = open_for_two()
  touch_at(tab, 21, 0)
  tab.finger_up()
  expect figures(tab) == ["207", "+27", "262"]
  touch_at(tab, 21, 0)
  tab.cancel_touch()
  expect edits_left(tab) == ["5 edits left", "5 edits left"]
  touch_at(tab, 21, 0)
  tab.finger_up()
  expect figures(tab) == ["207", "262"]
  touch_at(tab, 25, 2)
  tab.finger_up()
  tab.tap("Draw (26, 3)")
  expect figures(tab) == ["206", "262"]
}

test "the arrow keys aim, stop at the edge, and Enter edits" {
  tab = open_for_two()
  tab.focus(sheet())
  for key in ["shift+up", "shift+up", "shift+up", "shift+right", "right", "right"] {
    tab.press(key)
  }

  expect tab.is_visible("Erase (22, 1)")
  tab.press("enter")
  tab.press("enter")
  expect figures(tab) == ["207", "262"] and edits_left(tab) == ["4 edits left", "5 edits left"]
}
