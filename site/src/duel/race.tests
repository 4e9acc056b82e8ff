import test_tabs { BrowserTab, becomes_true, css, wait }
import ../rules/code { encode }
import ../rules/grid { at, blank, column, pixel_count, row, side }
import ../rules/picture { Picture }
import ../rules/sketches { sketch }
import ../testing/links { open_list, open_row }
import ../testing/looking { figures, seen_row, state }
import ../testing/playing { click_along_bottom, click_at, go_to, open_for_two, point_at }
import ../testing/saves { cottage_by_link, home_save, store_own }

with test_tabs

// The figures here were worked out apart from the page, by a separate flood of the cottage.
const edits = [
  (11, 4), (7, 17), (22, 1), (1, 12), (18, 21), (4, 21), (27, 14), (15, 27), (21, 26), (2, 25),
]

fn play(count: Int) -> BrowserTab {
  tab = open_for_two()
  tab.set_frame_rate(20)
  for (x, y) in edits[..count] { click_at(tab, x, y) }
  tab
}

test "after the last edit the paints race from nothing, and then the result is told" {
  set_time_limit(120s)
  tab = play(10)
  expect figures(tab) == ["0", "0"] and seen_row(tab, 7, from: 18) == "..........."
  expect tab.texts(css(".result h2")) == ["The paints are racing…"]
  wait(1500ms)
  expect figures(tab)[0] != "0" and figures(tab)[1] == "0"
  expect becomes_true(5s, () => tab.is_visible("Red wins by 112 pixels"))
  expect figures(tab) == ["238", "126"]
  expect tab.has_text(css(".result"), "Without edit 5, Blue would have won by 135.")
}

test "the final fill matches the preview of the last edit" {
  set_time_limit(120s)
  tab = play(9)
  point_at(tab, 2, 25)
  rows = [7, 9, 11, 16]
  preview = rows.map(y => seen_row(tab, y).upper_ascii())
  expect preview[1] == "RRRRR#RRR#.#RRR##RRBBBBBBBBB" and figures(tab) == ["238", "126"]
  click_at(tab, 2, 25)
  tab.click("Skip to the end")
  expect rows.map(y => seen_row(tab, y)) == preview and figures(tab) == ["238", "126"]
}

test "the race can be wound to any tick, and poured again" {
  set_time_limit(120s)
  tab = play(10)
  tab.click("Skip to the end")
  tab.type("Tick", "12")
  expect figures(tab) == ["112", "0"] and tab.is_visible("Tick 12")
  tab.click("Pour again")
  expect figures(tab) == ["0", "0"]
  wait(1s)
  tab.type("Tick", "14")
  wait(1s)
  expect figures(tab) == ["122", "9"] and seen_row(tab, 18, from: 25) == "#..."
  tab.click("Pour again")
  expect becomes_true(6s, () => tab.is_visible("Tick 31")) and figures(tab) == ["238", "126"]
}

test "the edits are listed with their gains, and no more can be made" {
  set_time_limit(120s)
  tab = play(10)
  click_at(tab, 9, 13)
  expect tab.texts(css(".history li")) == [
    "1 Erased (11, 4) +125",
    "2 Erased (7, 17) +147",
    "3 Erased (22, 1) +27",
    "4 Drew (1, 12) +29",
    "5 Drew (18, 21) +219",
    "6 Erased (4, 21) +0",
    "7 Erased (27, 14) −1",
    "8 Erased (15, 27) +0",
    "9 Drew (21, 26) +0",
    "10 Drew (2, 25) +0",
  ]
}

test "a new duel in the middle of the race stops it" {
  set_time_limit(120s)
  tab = play(10)
  wait(1s)
  tab.click("New duel")
  tab.click("Start")
  wait(6s)
  expect figures(tab) == ["180", "262"] and tab.count(css(".result")) == 0
}

// Two people play on the picture, and make all their edits along its bottom row.
fn play_along_bottom(picture: Picture) -> BrowserTab {
  tab = open_for_two()
  tab.visit("/?picture={encode(picture)}")
  tab.set_frame_rate(20)
  click_along_bottom(tab, 10)
  tab
}

test "one pixel is enough to win, and equal shares are a draw" {
  set_time_limit(120s)
  (top_row, score, result, color) = each(
    ("....##...", "10 to 9", "Red wins by 1 pixel", "paint-red"),
    ("...##....", "9 to 10", "Blue wins by 1 pixel", "paint-blue"),
    ("...###...", "9 to 9", "It's a draw", ""),
  )
  tab = play_along_bottom(sketch([top_row, ".R.###.B.", "...###..."]))
  tab.click("Skip to the end")
  expect figures(tab).join(" to ") == score and tab.texts(css(".result [role=status]")) == [result]
  expect (tab.attribute(css(".result h2"), "class") else "") == color
}

test "a race down a long winding passage runs to its end" {
  set_time_limit(120s)
  var drawing = blank
  for pixel in 0..pixel_count {
    gap = if row(pixel) % 4 == 1 { side - 1 } else { 0 }
    drawing[pixel] = row(pixel) > 22 or (row(pixel) % 2 == 1 and column(pixel) != gap)
  }

  // Red gets 12 rows, 11 gaps and 2 pixels that its pad clears. Those let it start on the third row
  // at tick 4. Blue is shut in its corner.
  tab = play_along_bottom(Picture.of(drawing, at(0, 0), at(27, 27), 20) else panic("refused"))
  expect becomes_true(10s, () => tab.is_visible("Pour again"))
  expect figures(tab) == ["{12 * 28 + 11 + 2}", "4"] and tab.is_visible("Tick {4 + 9 * 29 + 27}")
}

test "a double click on Skip to the end shows the final score" {
  set_time_limit(120s)
  tab = open_for_two()
  click_along_bottom(tab, 10)
  tab.double_click("Skip to the end")
  expect tab.is_visible("Blue wins by 82 pixels") and figures(tab) == ["180", "262"]
  expect tab.value("Tick") == tab.attribute("Tick", "max")
}

test "each duel has a race of its own, which runs again after a reload" {
  set_time_limit(120s)
  racing = "0 to 0, The paints are racing…"
  tab = open_list([cottage_by_link(1, 10, :blue)])
  store_own(tab, home_save(:cottage, 10))
  tab.reload()
  go_to(tab, "Duel")
  tab.click("Skip to the end")
  go_to(tab, "By link")
  open_row(tab, 1)
  expect state(tab) == racing
  tab.click("Skip to the end")
  tab.type("Tick", "0")
  go_to(tab, "Duel")
  expect state(tab) == "180 to 262, Blue wins by 82 pixels"
  go_to(tab, "By link")
  expect state(tab) == "1 to 0, You win by 82 pixels"
  tab.reload()
  expect state(tab) == racing
}
