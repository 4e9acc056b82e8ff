import test_tabs { becomes_true, css, open_blank_tab, open_tab }
import ./testing/links { start_by_link }
import ./testing/looking { seen_row, sheet, state }
import ./testing/playing { change_pixel, go_to }

with test_tabs

test "the page opens on the cottage, with a pale preview of the fill" {
  tab = open_tab("/")
  expect seen_row(tab, 15, to: 27) == "rrr#bbbbbbbbbbbbb#bb#bbbbb#"
  expect seen_row(tab, 25) == "....#.......#..............."
}

test "README.md's first duel goes as it's shown there" {
  set_time_limit(120s)
  tab = open_tab("/")
  tab.set_frame_rate(10)
  expect state(tab) == "180 to 262, Your turn"
  for (order, mine, answered) in [
    ("Erase (11, 4)", "240 to 197", "240 to 344"),
    ("Draw (18, 21)", "240 to 125", "240 to 344"),
    ("Draw (9, 23)", "240 to 213", "240 to 344"),
    ("Erase (1, 23)", "257 to 213", "211 to 373"),
    ("Erase (22, 1)", "238 to 373", "180 to 436"),
  ] {
    tab.click(css(".leaks li:first-child button"))
    tab.click(order)
    expect state(tab) == "{mine}, The Inker is thinking…"
    expect becomes_true(
      15s,
      () => state(tab).starts_with(answered) and not state(tab).ends_with("…"),
    )
  }

  expect state(tab) == "180 to 436, The Inker wins by 256 pixels"
  expect tab.texts(css(".history .paint-blue span"))
    == ["Erased (7, 17)", "Erased (18, 14)", "Erased (4, 23)", "Drew (1, 12)", "Drew (11, 6)"]
}

test "the help shows Red kept inside a diamond that Blue escapes" {
  tab = open_tab("/")
  tab.click("How to play")

  // The diamond has 12 pixels of ink and 13 inside it, on a square of 81.
  expect tab.count(css(".demo.paint-red .drop")) == 13
  expect tab.count(css(".demo.paint-blue .drop")) == 69
  expect tab.has_text(css(".help"), "After each edit, copy the link and send it")
  expect tab.has_text(css(".help"), "If your friend goes quiet, Play on against the Inker carries")
  tab.click("Got it")
  expect not tab.is_visible("Got it")
}

test "the help opens at its top on a phone" {
  tab = open_tab("/")
  tab.resize(390, 700)
  tab.click("How to play")
  expect tab.bounding_box(css(".help h2")).y > 0.0 and tab.is_focused("Got it")
}

test "each screen fits a small phone" {
  tab = open_tab("/")
  tab.resize(340, 700)
  for button in ["Draw", "By link", "Duel", "New duel"] {
    tab.click(button)
    expect not tab.overflows_horizontally(css("html, .tile, dialog"))
  }
}

test "on a phone held sideways, all of the sheet is in view on each screen" {
  set_time_limit(120s)
  (width, height) = each((844, 390), (667, 375), (932, 430))
  tab = open_blank_tab()
  tab.add_touch_screen()
  tab.resize(width, height)
  tab.visit("/")
  start_by_link(tab, "Cottage", "Red")
  for screen in ["Duel", "Draw", "By link"] {
    go_to(tab, screen)
    box = tab.bounding_box(css(".easel"))
    expect box.x >= 0.0 and box.x + box.width <= F64(width)
    expect box.y >= 0.0 and box.y + box.height <= F64(height)
    expect tab.bounding_box(sheet()).height > 300.0 and tab.bounding_box(css("h1")).y >= 0.0
    expect not tab.overflows_horizontally(css("html, .tile"))
  }
}

test "on an upright phone the header's controls share a row, and nothing scrolls sideways" {
  set_time_limit(120s)
  tab = open_blank_tab()
  tab.add_touch_screen()
  width = each(390, 360)
  tab.resize(width, 844)
  tab.visit("/")
  start_by_link(tab, "Cottage", "Red")
  change_pixel(tab, 11, 4)
  for button in ["Copy the link for Blue", "All duels", "New duel"] {
    tab.click(button)
    expect not tab.overflows_horizontally(css("html, .tile, dialog, [role=tablist], .players"))
  }

  controls = tab.bounding_boxes(css(".page > header button"))
  expect controls.size == 6
  for box in controls {
    expect box.y < controls[0].y + 20.0 and box.x + box.width <= F64(width)
  }
}

test "random use never breaks the page" {
  set_time_limit(120s)
  open_tab("/").run_random_steps(60)
}
