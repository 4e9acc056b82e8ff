import test_tabs { BrowserTab, becomes_true, css, open_blank_tab, open_tab, wait }
import ../rules/duel { Duel }
import ../rules/gallery { Exhibit }
import ../rules/grid { Paint }
import ../rules/rival { decide }
import ../rules/sketches { close_race }
import ../testing/links { start_by_link }
import ../testing/looking { edits_left, edits_made, figures, players, sheet, state, turn }
import ../testing/playing { change_pixel, click_at, go_to, point_at }
import ../testing/saves { home_save, store_last_played, store_own, stored_last_played, stored_own }
import ./seats { Seats }
import ./wording { place }

with test_tabs

fn begin_against(tab: BrowserTab, rival: Str, side: Str) {
  for button in ["New duel", rival, side, "Start"] { tab.click(button) }
}

test "the computer shows its edit, makes it, and says what it did" {
  tab = open_tab("/")
  expect players(tab) == ["Red · You", "Blue · The Inker"]
  click_at(tab, 22, 1)
  expect turn(tab) == "The Inker is thinking… / You erased (22, 1), a swing of 27 to Red."
  wait(800ms)
  expect figures(tab) == ["207", "409", "+147"]
  wait(800ms)
  expect figures(tab) == ["207", "409"]
  expect turn(tab) == "Your turn / The Inker erased (7, 17), a swing of 147 to Blue."
}

test "a person can't edit in the computer's turn, even with a press that outlasts it" {
  tab = open_tab("/")
  click_at(tab, 22, 1)
  click_at(tab, 11, 4)
  wait(800ms)
  tab.press_in(sheet(), "enter")
  expect edits_left(tab)[1] == "5 edits left"
  point_at(tab, 11, 4)
  tab.pointer_down()
  wait(1s)
  tab.pointer_up()
  expect figures(tab) == ["207", "409"] and edits_left(tab)[0] == "4 edits left"
}

test "a new duel stops the computer's thinking about the last one" {
  tab = open_tab("/")
  click_at(tab, 22, 1)
  wait(each(100ms, 800ms))
  begin_against(tab, "Inker", "Red")
  wait(3s)
  expect figures(tab) == ["180", "262"] and turn(tab).starts_with("Your turn")
}

test "a whole duel can be played as Blue, and then again with the buckets swapped" {
  set_time_limit(5m)
  tab = open_tab("/")
  tab.set_frame_rate(10)
  begin_against(tab, each("Doodler", "Master"), "Blue")
  for column in [8, 10, 18, 20, 22] {
    expect becomes_true(10s, () => turn(tab).starts_with("Your"))
    expect turn(tab).starts_with("Your last turn") == (column == 22)
    click_at(tab, column, 27)
  }

  tab.click("Skip to the end")
  expect tab.texts(css(".result h2"))[0].starts_with("The ") and tab.count(css(".history li")) == 10
  tab.click("Swap buckets")
  expect figures(tab) == ["180", "262"] and players(tab)[0] == "Red · You"
}

test "the Inker wins a duel with its last edit" {
  set_time_limit(120s)
  tab = open_tab("/?picture={close_race}")
  tab.set_frame_rate(10)
  for (column, row) in [(8, 22), (14, 16), (14, 12), (8, 24), (18, 1)] {
    click_at(tab, column, row)
    wait(1500ms)
  }

  tab.click("Skip to the end")
  expect figures(tab) == ["242", "305"]
  expect tab.texts(css(".result h2")) == ["The Inker wins by 63 pixels"]
}

test "the page lets the Master finish thinking before it edits" {
  set_time_limit(120s)
  opening = Duel(Exhibit.cat.picture())
  choice = decide(opening, :master) else panic("there's no choice")
  expect choice != Thought(opening, :master, 0).choice()
  tab = open_tab("/")
  for button in ["New duel", "Cat", "Master", "Blue", "Start"] { tab.click(button) }
  expect becomes_true(10s, () => turn(tab).starts_with("Your turn"))
  expect turn(tab).contains(place(choice))
}

test "the computer goes on with its turn after a reload" {
  tab = open_tab("/")
  click_at(tab, 22, 1)
  tab.reload()
  wait(3s)
  expect figures(tab) == ["207", "409"]
}

test "the tab that's played in answers first, and another only if that one has gone" {
  set_time_limit(120s)
  tab = open_tab("/")
  for button in ["New duel", "Doodler", "Start"] { tab.click(button) }
  other = open_tab("/")
  change_pixel(tab, 11, 4)
  wait(800ms)
  expect turn(tab).contains("would lead") and turn(other).contains("You erased (11, 4)")
  is_closed = each(false, true)
  if is_closed { tab.close() }
  wait(2s)
  expect turn(other).starts_with("Your turn / The Doodler")
  if not is_closed { expect turn(tab) == turn(other) }
}

test "the computer plays on in its own duel, and never aims or edits in a duel by link" {
  set_time_limit(120s)
  tab = open_tab("/")
  click_at(tab, 22, 1)
  start_by_link(tab, "Cottage", "Blue")
  for _ in 0..3 {
    wait(800ms)
    expect state(tab) == "180 to 262, Waiting for Red"
  }

  go_to(tab, "Duel")
  expect state(tab) == "207 to 409, Your turn"
}

test "a computer that edits while a link asks doesn't replace another unfinished duel" {
  set_time_limit(120s)
  (edits, side) = each((0, Paint.blue), (1, Paint.red), (9, Paint.red))
  own = home_save(:cat, edits, seats: Seats { side })
  latest = each(home_save(:fish, 3), home_save(:fish, 10), own)
  tab = open_blank_tab()
  store_own(tab, own)
  store_last_played(tab, latest)
  tab.visit(if latest == home_save(:fish, 3) { "/?picture={close_race}" } else { "/" })
  wait(3s)
  expect edits_made(tab) == edits + 1
  expect stored_last_played(tab)
    == if latest == home_save(:fish, 3) { some(latest) } else { stored_own(tab) }
}
