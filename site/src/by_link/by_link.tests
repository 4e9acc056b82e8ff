import test_tabs { becomes_true, css, open_tab, role }
import ../testing/links {
  Opening, copy_for, cottage_link, open_list, open_row, play_opening, play_opening_in, rows,
  start_by_link,
}
import ../testing/looking { edits_made, edits_to_come, notices, seen_row, sheet, sight_of, state }
import ../testing/playing { change_pixel, go_to }
import ../testing/saves { cottage_by_link }

with test_tabs

test "duels by link are listed, and leave an unfinished duel on the Duel screen alone" {
  set_time_limit(120s)
  a = open_tab("/", browser: "A")
  for button in ["New duel", "A friend", "Start"] { a.click(button) }
  change_pixel(a, 22, 1)
  a.visit(play_opening_in(a).second)
  expect state(a) == "240 to 344, Your turn"
    and notices(a) == []
    and not a.is_visible(role(:dialog))
  go_to(a, "Duel")
  for tab in [a, open_tab("/", browser: "A")] { expect state(tab) == "207 to 262, Blue's turn" }
  start_by_link(a, "Cat", "Blue")
  expect state(a) == "321 to 287, Waiting for Red"
  a.click("All duels")
  expect rows(a) == ["Your turn You're Red", "Waiting You're Blue"]
  open_row(a, 1)
  expect state(a) == "240 to 344, Your turn"
}

test "each group has the duel that was last started or edited first, by me or by a link" {
  set_time_limit(120s)
  tab = open_list([
    cottage_by_link(1, 1, :red), cottage_by_link(2, 10, :red), cottage_by_link(3, 10, :blue),
    cottage_by_link(4, 1, :blue),
  ])
  results: List<Text> = [
    "You win by 82 pixels You're Blue",
    "Your friend wins by 82 pixels You're Red",
  ]
  expect rows(tab) == ["Your turn You're Blue", "Waiting You're Red"] + results

  tab.visit(cottage_link(1, 2))
  tab.visit(cottage_link(4, 1))
  tab.click("All duels")
  expect rows(tab) == ["Your turn You're Red", "Your turn You're Blue"] + results

  start_by_link(tab, "Cat", "Red")
  change_pixel(tab, 1, 28)
  tab.click("All duels")
  open_row(tab, 2)
  change_pixel(tab, 11, 4)
  tab.click("All duels")
  tab.reload()
  expect rows(tab)
    == ["Your turn You're Red", "Waiting You're Blue", "Waiting You're Red"] + results
}

test "a row shows its picture as edited" {
  tab = open_list([cottage_by_link(1, 2, :red)])
  zoom = tab.bounding_box(css(".thumbnail")).width / 28.0
  is_ink = [0.5, 2.5, 3.5, 4.5].map(
    x => sight_of(tab.color_at(css(".thumbnail"), 2.0 + x * (zoom - 4.0 / 28.0), 27.0 * zoom))
      == "#"
  )
  expect is_ink == [true, true, false, false]
}

test "a double click hides just one row, and one that opens a duel makes no edit" {
  tab = open_list([
    cottage_by_link(1, 0, :red), cottage_by_link(2, 0, :red), cottage_by_link(3, 0, :red),
  ])
  tab.double_click(css(".duels :nth-child(1 of .duel) .small"))
  expect rows(tab).size == 2
  tab.double_click(css(".duels :nth-child(2 of .duel) .thumbnail"))
  expect edits_to_come(tab) == 10
}

test "a long list only draws the rows in view, and its last opens with the sheet in view" {
  set_time_limit(120s)
  tab = open_list(List.filled_by(60, id => cottage_by_link(id, if id == 0 { 2 } else { 0 }, :red)))
  tab.resize(390, 600)
  expect 4 <= rows(tab).size < 30
  tab.scroll_by(css(".duels :nth-child(1 of .duel)"), 0.0, 9000.0)
  tab.click(css(".duel[aria-posinset='60'] .plain"))
  expect edits_made(tab) == 2
  expect tab.bounding_box(css("h1")).y >= 0.0 and tab.bounding_box(sheet()).y > 0.0
}

test "a whole duel is played by link, and each browser's race ends in the same fill" {
  set_time_limit(5m)
  Opening { a, b, second, .. } = play_opening()
  var link = second
  for i, (column, row) in [
    (13, 13), (11, 6), (9, 6), (11, 22), (18, 21), (18, 18), (24, 21), (12, 16),
  ] {
    (tab, friend) = if i % 2 == 0 { (a, "Blue") } else { (b, "Red") }
    tab.visit(link)
    tab.set_frame_rate(10)
    change_pixel(tab, column, row)
    link = copy_for(tab, friend)
  }

  expect becomes_true(10s, () => state(b) == "288 to 296, You win by 8 pixels")
  expect copy_for(b, "Red") == link
  a.visit(link)
  c = open_tab(link, browser: "C")
  for tab in [a, c] {
    tab.set_frame_rate(10)
    expect state(tab).ends_with("The paints are racing…")
  }

  for tab in [a, c] {
    expect becomes_true(10s, () => state(tab) == "288 to 296, Your friend wins by 8 pixels")
    for row in [5, 13, 21] { expect seen_row(tab, row) == seen_row(b, row) }
  }

  expect c.screen() == a.screen() and not a.has_text(css("main"), "Copy the link for")
}
