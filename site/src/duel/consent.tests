import test_tabs { BrowserTab, css, open_blank_tab, open_tab, wait }
import ../rules/rival { Level }
import ../testing/links { start_by_link }
import ../testing/looking { asks_to_replace, edits_made, sheet, state, turn }
import ../testing/playing { change_pixel, click_at, decline, open_for_two, point_at, tap_at }
import ../testing/saves { home_save, store_last_played, store_own, stored_last_played, stored_own }

with test_tabs

// Plays on from a duel by link on the Cat in a tab of its own, and closes that.
fn play_cat_elsewhere() {
  other = open_tab("/")
  start_by_link(other, "Cat", "Blue")
  other.click("Play on against the Inker")
  wait(3s)
  expect state(other) == "341 to 266, Your turn"
  other.close()
}

test "an edit asks before it replaces another unfinished duel, and declining changes nothing" {
  set_time_limit(120s)
  tab = open_tab("/")
  play_cat_elsewhere()
  click_at(tab, 22, 1)
  expect asks_to_replace(tab)
  decline(tab)
  wait(3s)
  expect state(tab) == "180 to 262, Your turn" and edits_made(tab) == 0
  expect state(open_tab("/")) == "341 to 266, Your turn"
  click_at(tab, 22, 1)
  expect asks_to_replace(tab)
}

test "agreeing makes the edit, and the next one doesn't ask" {
  set_time_limit(120s)
  tab = open_tab("/")
  play_cat_elsewhere()
  click_at(tab, 22, 1)
  tab.click("Replace it")
  wait(3s)
  expect state(tab) == "207 to 409, Your turn" and turn(tab).contains("The Inker erased (7, 17)")
  click_at(tab, 1, 28)
  expect not asks_to_replace(tab) and edits_made(open_tab("/")) == 3
}

test "an edit by Enter or by the turn's button asks too, with the focus on Cancel" {
  set_time_limit(120s)
  tab = open_for_two()
  change_pixel(tab, 11, 4)
  other = open_tab("/")
  for button in ["New duel", "Cat", "Start"] { other.click(button) }
  change_pixel(other, 5, 14)
  expect state(other) == "341 to 266, Blue's turn"
  other.close()

  point_at(tab, 7, 17)
  tab.press_in(sheet(), "enter")
  expect asks_to_replace(tab)
    and tab.is_visible("Replace your other duel?")
    and tab.is_focused("Cancel")
  tab.click("Cancel")
  tab.hover(css("h1"))
  expect state(tab) == "240 to 197, Blue's turn"

  tap_at(tab, 7, 17)
  tab.tap("Erase (7, 17)")
  expect asks_to_replace(tab)
  tab.tap("Replace it")
  for later in [tab, open_tab("/")] { expect state(later) == "240 to 344, Red's turn" }
}

test "the buttons after a duel ask in the same way" {
  set_time_limit(120s)
  (button, rival) =
    each(("Swap buckets", some(Level.inker)), ("Rematch", none), ("New picture", some(Level.inker)))
  finished = home_save(:cottage, 10, seats: Seats { rival })
  tab = open_blank_tab()
  store_own(tab, finished)
  store_last_played(tab, home_save(:cat, 1))
  tab.visit("/")
  for step in ["Skip to the end", button] { tab.click(step) }
  expect asks_to_replace(tab)
  tab.click("Cancel")
  expect stored_own(tab) == finished
  expect stored_last_played(tab) == home_save(:cat, 1)
  for step in [button, "Replace it"] { tab.click(step) }
  for later in [tab, open_tab("/")] { expect edits_made(later) == 0 }
}

// Opens a duel for two on the Cottage, with one edit, while the Cat is the one played last.
fn open_beside_cat(tab: BrowserTab) {
  store_own(tab, home_save(:cottage, 1))
  store_last_played(tab, home_save(:cat, 1))
  tab.visit("/")
}

test "a yes lasts until another tab plays, even if storage is full" {
  set_time_limit(120s)
  tab = open_blank_tab()
  open_beside_cat(tab)
  tab.set_storage_full(each(false, true))
  click_at(tab, 3, 28)
  tab.click("Replace it")
  click_at(tab, 5, 28)
  expect not asks_to_replace(tab) and edits_made(tab) == 3
  tab.set_storage_full(false)
  store_last_played(tab, home_save(:cat, 2))
  click_at(tab, 7, 28)
  expect asks_to_replace(tab) and stored_last_played(tab) == home_save(:cat, 2)
}

test "an edit isn't made if its duel gains others while it's asking" {
  tab = open_blank_tab()
  open_beside_cat(tab)
  click_at(tab, 22, 1)
  is_heard = each(true, false)
  store_last_played(tab, home_save(:cottage, 3), is_heard: is_heard)
  if not is_heard { tab.click("Replace it") }
  expect not asks_to_replace(tab) and edits_made(tab) == 3
  expect stored_last_played(tab) == home_save(:cottage, 3)
}

test "the tap or the double click that brings up the question doesn't answer it" {
  set_time_limit(120s)
  (is_touch, button) = (each(true, false), each("Replace it", "Cancel"))
  tab = open_blank_tab()
  tab.resize(390, 844)
  open_beside_cat(tab)
  click_at(tab, 22, 1)
  (answer, board) = (tab.bounding_box(button), tab.bounding_box(sheet()))
  tab.press("escape")
  wait(1s)
  (x, y) = (answer.x + answer.width / 2.0 - board.x, answer.y + answer.height / 2.0 - board.y)
  if is_touch {
    pause = each(0s, 1s)
    for _ in 0..2 {
      wait(pause)
      tab.finger_down(sheet(), x, y)
      tab.finger_up()
    }
  } else {
    tab.point_at(sheet(), x, y)
    tab.double_click(sheet())
  }

  expect asks_to_replace(tab) and stored_last_played(tab) == home_save(:cat, 1)
}
