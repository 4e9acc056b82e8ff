import random
import test_tabs { BrowserTab, css, open_blank_tab }
import ../testing/links { start_by_link }
import ../testing/looking { edits_left, edits_made, figures, seen_at, seen_row, sheet, turn }
import ../testing/playing { click_at, open_for_two, point_at, touch_at }

with test_tabs

// These play on the cottage, where Red starts with 180 pixels and Blue with 262. The sun in its top
// right corner has 26 pixels, and (22, 1) is part of its rim.

test "aiming previews an edit, and leaving the sheet puts everything back" {
  tab = open_for_two()
  expect figures(tab) == ["180", "262"] and seen_row(tab, 3, from: 21) == "r#......"
  point_at(tab, 22, 1)
  expect figures(tab) == ["207", "+27", "262"] and seen_row(tab, 3, from: 21) == "r#RRRRRR"
  expect tab.has_text(css(".turn"), "Blue would lead by 55.") and tab.is_visible("Erase (22, 1)")
  tab.hover(css("h1"))
  expect figures(tab) == ["180", "262"] and seen_row(tab, 3, from: 21) == "r#......"
}

test "a click makes the edit that was previewed, and passes the turn" {
  tab = open_for_two()
  click_at(tab, 22, 1)
  expect figures(tab) == ["207", "262"] and seen_row(tab, 3, from: 21) == "r#rrrrrr"
  expect edits_left(tab) == ["4 edits left", "5 edits left"]
    and turn(tab).starts_with("Blue's turn")
  click_at(tab, 26, 3)
  expect figures(tab) == ["206", "262"] and seen_row(tab, 3, from: 21) == "r#rrr#rr"
}

test "a fixed pixel and a bucket's pad are refused with a reason" {
  tab = open_for_two()
  click_at(tab, 22, 1)
  click_at(tab, each(22, 23), 1)
  expect turn(tab) == "Blue's turn / That's fixed. An edit locks its pixel and the eight around it."
  click_at(tab, 5, 5)
  expect turn(tab) == "Blue's turn / A bucket stands there, so it has to stay clear."
  expect edits_left(tab) == ["4 edits left", "5 edits left"]
}

test "a press that slides off its pixel, or a right click, changes nothing" {
  tab = open_for_two()
  point_at(tab, 22, 1)
  tab.pointer_down()
  point_at(tab, 22, 2)
  tab.pointer_up()
  tab.right_click(sheet())
  expect edits_left(tab) == ["5 edits left", "5 edits left"]
}

test "a finger aims with one touch, and edits with a second or with the button" {
  tab = open_for_two()
  touch_at(tab, 22, 1)
  tab.finger_up()
  expect figures(tab) == ["207", "+27", "262"]
  touch_at(tab, 22, 1)
  tab.cancel_touch()
  expect edits_left(tab) == ["5 edits left", "5 edits left"]
  touch_at(tab, 22, 1)
  tab.finger_up()
  expect figures(tab) == ["207", "262"]
  touch_at(tab, 26, 3)
  tab.finger_up()
  tab.tap("Draw (26, 3)")
  expect figures(tab) == ["206", "262"]
}

test "on an upright phone, two taps on one spot at a pixel's top edge edit that pixel" {
  set_time_limit(5m)
  (width, height) = each((390, 844), (320, 568), (360, 640), (430, 932), (768, 1024))
  tab = open_blank_tab()
  tab.add_touch_screen()
  tab.resize(width, height)
  tab.visit("/")
  if each(true, false) { start_by_link(tab, "Cottage", "Red") }

  // Otherwise the test's own finger would scroll all of the sheet into view.
  if height == 568 { tab.scroll_by(css(".scoreboard"), 0.0, 100.0) }
  first = tab.bounding_box(sheet())
  (x, y) = (first.x + first.width * 10.5 / 28.0, first.y + first.height * 3.0 / 28.0 + 1.0)
  for _ in 0..2 {
    now = tab.bounding_box(sheet())
    tab.finger_down(sheet(), x - now.x, y - now.y)
    tab.finger_up()
  }

  expect figures(tab) == ["240", "197"] and turn(tab).contains("You erased (11, 4)")
}

test "the arrow keys aim, stop at the edge, and Enter edits" {
  tab = open_for_two()
  tab.focus(sheet())
  for key in ["shift+up", "shift+up", "shift+up", "shift+right", "right", "right"] {
    tab.press(key)
  }

  expect tab.is_visible("Erase (22, 1)")
  tab.press("enter")
  tab.press("enter")
  expect figures(tab) == ["207", "262"] and edits_left(tab) == ["4 edits left", "5 edits left"]
}

test "a double click on Start doesn't edit the pixel behind that button" {
  tab = open_for_two()
  tab.resize(1920, 1080)
  tab.click("New duel")
  expect tab.bounding_box("Start").overlaps(tab.bounding_box(sheet()))
  tab.double_click("Start")
  expect edits_left(tab) == ["5 edits left", "5 edits left"]
}

test "holding Enter while the mouse moves doesn't spend the next player's edit" {
  tab = open_for_two()
  tab.focus(sheet())
  point_at(tab, 8, 27)
  tab.key_down("enter")
  point_at(tab, 10, 27)
  tab.key_repeat("enter")
  expect edits_left(tab) == ["4 edits left", "5 edits left"]
}

type Gesture = click | double_click | two_taps | held_enter | held_space | double_cancel

// Makes the gesture at a column near the bottom, and returns how many edits a person means by it.
fn make(tab: BrowserTab, gesture: Gesture, column: Int) -> Int {
  match gesture {
    :click => click_at(tab, column, 27)
    :double_click => {
      point_at(tab, column, 27)
      tab.double_click(sheet())
    }
    :two_taps => for _ in 0..2 {
      touch_at(tab, column, 27)
      tab.finger_up()
    }
    :held_enter | :held_space => {
      key = if gesture == :held_enter { "enter" } else { "space" }
      tab.focus(sheet())
      point_at(tab, column, 27)
      tab.key_down(key)
      point_at(tab, column, 24)
      tab.key_repeat(key)
      tab.key_up(key)
    }
    :double_cancel => {
      tab.click("New duel")
      tab.double_click("Cancel")
      return 0
    }
  }

  1
}

test "each gesture makes just the edits that it means, in any order" {
  set_time_limit(5m)
  var rng = random.new(each(0..4)), gestures: List<Gesture> = Gesture.all, made = 0
  rng.shuffle(edit gestures)
  tab = open_for_two()

  // At this size, the dialog's buttons are over the sheet.
  tab.resize(1920, 1080)
  for i, gesture in gestures {
    made += make(tab, gesture, 2 * i + 1)
    expect edits_made(tab) == made
  }
}

test "the bar shows each paint's share of the sheet" {
  tab = open_for_two()
  whole = tab.bounding_box(css(".tug")).width
  shares = tab.bounding_boxes(css(".tug span")).map(part => (part.width / whole * 784.0).round())
  expect shares == [180.0, 262.0]
}

// The colors along the top of the fence that an edit at this place would have.
fn fence_above(tab: BrowserTab, column: Int, row: Int) -> Text {
  List
    .filled_by(10, i => seen_at(tab, column, row - 1, across: F64(i) / 10.0, down: 0.05))
    .join("")
    .upper_ascii()
}

test "each edit is fenced off in its player's color" {
  tab = open_for_two()
  expect fence_above(tab, 19, 26) == ".........."
  click_at(tab, 19, 26)
  click_at(tab, 25, 26)
  expect fence_above(tab, 19, 26).has('R') and not fence_above(tab, 19, 26).has('B')
  expect fence_above(tab, 25, 26).has('B') and not fence_above(tab, 25, 26).has('R')
}

test "an aim that would take paint away shows where" {
  tab = open_for_two()
  point_at(tab, 18, 21)
  expect seen_at(tab, 9, 15) == "b" and seen_row(tab, 15, from: 8, to: 10) == "..."
}
