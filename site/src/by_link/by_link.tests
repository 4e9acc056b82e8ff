import test_tabs { BrowserTab, css, open_blank_tab, open_tab, role }
import ../looking { sheet, sight_of }
import ../rules/duel { replay }
import ../rules/gallery { Exhibit }
import ../rules/grid { Paint, at }
import ../rules/link { DuelId }
import ./playing {
  Opening, change_pixel, copy_for, go_to, notices, open_row, play_opening, play_opening_in, rows,
  start, state,
}
import ./saved { save_of }

with test_tabs

// A duel on the cottage whose edits were made along the bottom row, which leaves Blue 82 ahead.
fn kept(id: DuelId, edits: Int, side: Paint) -> LinkDuel {
  pixels = List.filled_by(edits, x => at(2 * x, 27))
  duel = replay(Exhibit.cottage.picture(), pixels) else panic("refused")
  LinkDuel { id, duel, side, stamp: id }
}

fn open_list(duels: [LinkDuel]) -> BrowserTab {
  tab = open_blank_tab()
  for each_one in duels {
    tab.store(:local, "link_duel/{each_one.id}", save_of(each_one))
  }

  tab.visit("/")
  go_to(tab, "By link")
  tab
}

test "a link with no new edit says so, and brings back a hidden row" {
  set_time_limit(120s)
  Opening { b, first, second, .. } = play_opening()
  for link in [first, second] {
    b.visit(link)
    expect notices(b) == ["That link has no new edit."]
    expect state(b) == "240 to 344, Waiting for Red"
  }

  for button in ["All duels", "Hide"] { b.click(button) }
  b.visit(second.replace("0a030610", "0a0306"))
  expect rows(b) == [] and b.has_text(css(".duels"), "To begin, press New duel")
  b.visit(first)
  expect state(b) == "240 to 344, Waiting for Red"
  b.click("All duels")
  expect rows(b) == ["Waiting You're Blue"] and not b.has_text(css(".duels"), "To begin")
}

test "duels by link are listed, and leave an unfinished duel on the Duel screen alone" {
  set_time_limit(120s)
  a = open_tab("/", browser: "A")
  for button in ["New duel", "A friend", "Start"] { a.click(button) }
  change_pixel(a, 22, 1)
  a.visit(play_opening_in(a).second)
  expect state(a) == "240 to 344, Your turn"
    and notices(a) == []
    and not a.is_visible(role(:dialog))
  go_to(a, "Duel")
  for tab in [a, open_tab("/", browser: "A")] { expect state(tab) == "207 to 262, Blue's turn" }
  start(a, "Cat", "Blue")
  expect state(a) == "321 to 287, Waiting for Red"
  a.click("All duels")
  expect rows(a) == ["Your turn You're Red", "Waiting You're Blue"]
  open_row(a, 1)
  expect state(a) == "240 to 344, Your turn"
}

test "each group has the duel that was last started or edited first, by me or by a link" {
  set_time_limit(120s)
  tab = open_list([kept(1, 1, :red), kept(2, 10, :red), kept(3, 10, :blue), kept(4, 1, :blue)])
  results: List<Text> = [
    "You win by 82 pixels You're Blue",
    "Your friend wins by 82 pixels You're Red",
  ]
  expect rows(tab) == ["Your turn You're Blue", "Waiting You're Red"] + results

  tab.visit("/?duel={kept(1, 2, :red).link().code()}")
  tab.visit("/?duel={kept(4, 1, :blue).link().code()}")
  tab.click("All duels")
  expect rows(tab) == ["Your turn You're Red", "Your turn You're Blue"] + results

  start(tab, "Cat", "Red")
  change_pixel(tab, 1, 28)
  tab.click("All duels")
  open_row(tab, 2)
  change_pixel(tab, 11, 4)
  tab.click("All duels")
  tab.reload()
  expect rows(tab)
    == ["Your turn You're Red", "Waiting You're Blue", "Waiting You're Red"] + results
}

test "a row shows its picture as edited" {
  tab = open_list([kept(1, 2, :red)])
  zoom = tab.bounding_box(css(".thumbnail")).width / 28.0
  is_ink = [0.5, 2.5, 3.5, 4.5].map(
    x => sight_of(tab.color_at(css(".thumbnail"), 2.0 + x * (zoom - 4.0 / 28.0), 27.0 * zoom))
      == "#"
  )
  expect is_ink == [true, true, false, false]
}

test "a double click hides just one row, and one that opens a duel makes no edit" {
  tab = open_list([kept(1, 0, :red), kept(2, 0, :red), kept(3, 0, :red)])
  tab.double_click(css(".duels li:nth-child(1) .small"))
  expect rows(tab).size == 2
  tab.double_click(css(".duels li:nth-child(2) .thumbnail"))
  expect tab.count(css(".pips i:not(.spent)")) == 10
}

test "a row far down the list opens with its sheet in view" {
  tab = open_list(List.filled_by(12, id => kept(id, 0, :red)))
  tab.resize(390, 600)
  open_row(tab, 12)
  expect tab.bounding_box(css("h1")).y >= 0.0 and tab.bounding_box(sheet()).y > 0.0
}

test "a save that can't be read costs no other duel, and its link opens it afresh" {
  tab = open_list([kept(1, 1, :red), kept(2, 1, :blue)])
  tab.store(:local, "link_duel/2", each("\{\"code\": 7}", save_of(kept(1, 3, :blue))))
  tab.reload()
  expect rows(tab) == ["Waiting You're Red"]
  tab.visit("/?duel={kept(2, 1, :blue).link().code()}")
  tab.click("All duels")
  expect rows(tab) == ["Your turn You're Blue", "Waiting You're Red"]
}
