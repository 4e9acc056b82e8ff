// The Duel screen's duel, when another tab has played.
import random
import test_tabs { BrowserTab, css, open_blank_tab, open_tab, wait }
import ../rules/grid { Paint }
import ../rules/rival { Level }
import ../testing/links { start_by_link }
import ../testing/looking { asks_to_replace, edits_made, sheet, state, turn }
import ../testing/playing {
  change_pixel, click_along_bottom, click_at, decline, open_for_two, point_at, tap_at,
}
import ../testing/saves { home_save, store_last_played, store_own, stored_last_played, stored_own }

with test_tabs

// Plays on from a duel by link on the Cat in a tab of its own, and closes that.
fn play_cat_elsewhere() {
  other = open_tab("/")
  start_by_link(other, "Cat", "Blue")
  other.click("Play on against the Inker")
  wait(3s)
  expect state(other) == "341 to 266, Your turn"
  other.close()
}

test "a tab takes up the edits that another has added to its duel" {
  set_time_limit(120s)
  tab = open_for_two()
  change_pixel(tab, 11, 4)
  other = open_tab("/")
  change_pixel(other, 7, 17)
  change_pixel(other, 13, 13)
  other.close()
  expect state(tab) == "294 to 145, Blue's turn"
  change_pixel(tab, 26, 6)
  for later in [tab, open_tab("/")] { expect state(later) == "294 to 172, Red's turn" }
}

test "a tab that was asleep takes them up when it's next shown, and a reload keeps them" {
  tab = open_for_two()
  tab.hide()
  store_last_played(tab, home_save(:cottage, 2), is_heard: false)
  tab.show()
  expect edits_made(tab) == 2
  store_last_played(tab, home_save(:cat, 1))
  tab.reload()
  expect edits_made(tab) == 2
}

test "an aim at the older position makes no edit, however it's followed up" {
  set_time_limit(120s)
  (way, is_heard) = (each("mouse", "finger", "key"), each(true, false))
  tab = open_for_two()
  tab.focus(sheet())
  if way == "finger" { tap_at(tab, 22, 1) } else { point_at(tab, 22, 1) }
  store_last_played(tab, home_save(:cottage, 2), is_heard: is_heard)
  match way {
    "mouse" => {
      tab.pointer_down()
      tab.pointer_up()
    }
    "finger" => tap_at(tab, 22, 1)
    else => tab.press("enter")
  }

  expect edits_made(tab) == 2
  click_at(tab, 11, 4)
  expect edits_made(tab) == 3
}

test "the tab that's played in answers first, and another only if that one has gone" {
  set_time_limit(120s)
  tab = open_tab("/")
  for button in ["New duel", "Doodler", "Start"] { tab.click(button) }
  other = open_tab("/")
  change_pixel(tab, 11, 4)
  wait(800ms)
  expect turn(tab).contains("would lead") and turn(other).contains("You erased (11, 4)")
  is_closed = each(false, true)
  if is_closed { tab.close() }
  wait(2s)
  expect turn(other).starts_with("Your turn / The Doodler")
  if not is_closed { expect turn(tab) == turn(other) }
}

test "a tab keeps the edits that it couldn't save, and still takes up further ones" {
  tab = open_for_two()
  tab.set_storage_full(true)
  click_at(tab, 1, 28)
  tab.hide()
  tab.show()
  expect edits_made(tab) == 1
  tab.set_storage_full(false)
  store_last_played(tab, home_save(:cottage, 3))
  expect edits_made(tab) == 3
}

test "an edit asks before it replaces another unfinished duel, and declining changes nothing" {
  set_time_limit(120s)
  tab = open_tab("/")
  play_cat_elsewhere()
  click_at(tab, 22, 1)
  expect asks_to_replace(tab)
  decline(tab)
  wait(3s)
  expect state(tab) == "180 to 262, Your turn" and edits_made(tab) == 0
  expect state(open_tab("/")) == "341 to 266, Your turn"
  click_at(tab, 22, 1)
  expect asks_to_replace(tab)
}

test "agreeing makes the edit, and the next one doesn't ask" {
  set_time_limit(120s)
  tab = open_tab("/")
  play_cat_elsewhere()
  click_at(tab, 22, 1)
  tab.click("Replace it")
  wait(3s)
  expect state(tab) == "207 to 409, Your turn" and turn(tab).contains("The Inker erased (7, 17)")
  click_at(tab, 1, 28)
  expect not asks_to_replace(tab) and edits_made(open_tab("/")) == 3
}

test "an edit by Enter or by the turn's button asks too, with the focus on Cancel" {
  set_time_limit(120s)
  tab = open_for_two()
  change_pixel(tab, 11, 4)
  other = open_tab("/")
  for button in ["New duel", "Cat", "Start"] { other.click(button) }
  change_pixel(other, 5, 14)
  expect state(other) == "341 to 266, Blue's turn"
  other.close()

  point_at(tab, 7, 17)
  tab.press_in(sheet(), "enter")
  expect asks_to_replace(tab)
    and tab.is_visible("Replace your other duel?")
    and tab.is_focused("Cancel")
  tab.click("Cancel")
  tab.hover(css("h1"))
  expect state(tab) == "240 to 197, Blue's turn"

  tap_at(tab, 7, 17)
  tab.tap("Erase (7, 17)")
  expect asks_to_replace(tab)
  tab.tap("Replace it")
  for later in [tab, open_tab("/")] { expect state(later) == "240 to 344, Red's turn" }
}

test "the buttons after a duel ask in the same way" {
  set_time_limit(120s)
  (button, rival) =
    each(("Swap buckets", some(Level.inker)), ("Rematch", none), ("New picture", some(Level.inker)))
  finished = home_save(:cottage, 10, seats: Seats { rival })
  tab = open_blank_tab()
  store_own(tab, finished)
  store_last_played(tab, home_save(:cat, 1))
  tab.visit("/")
  for step in ["Skip to the end", button] { tab.click(step) }
  expect asks_to_replace(tab)
  tab.click("Cancel")
  expect stored_own(tab) == finished
  expect stored_last_played(tab) == home_save(:cat, 1)
  for step in [button, "Replace it"] { tab.click(step) }
  for later in [tab, open_tab("/")] { expect edits_made(later) == 0 }
}

// Opens a duel for two on the Cottage, with one edit, while the Cat is the one played last.
fn open_beside_cat(tab: BrowserTab) {
  store_own(tab, home_save(:cottage, 1))
  store_last_played(tab, home_save(:cat, 1))
  tab.visit("/")
}

test "a yes lasts until another tab plays, even if storage is full" {
  set_time_limit(120s)
  tab = open_blank_tab()
  open_beside_cat(tab)
  tab.set_storage_full(each(false, true))
  click_at(tab, 3, 28)
  tab.click("Replace it")
  click_at(tab, 5, 28)
  expect not asks_to_replace(tab) and edits_made(tab) == 3
  tab.set_storage_full(false)
  store_last_played(tab, home_save(:cat, 2))
  click_at(tab, 7, 28)
  expect asks_to_replace(tab) and stored_last_played(tab) == home_save(:cat, 2)
}

test "a duel that's begun again when storage is full doesn't take its old edits back up" {
  tab = open_for_two()
  click_along_bottom(tab, 2)
  tab.set_storage_full(true)
  for button in ["New duel", "Start"] { tab.click(button) }
  click_at(tab, 22, 1)
  expect state(tab) == "207 to 262, Blue's turn"
}

test "an edit isn't made if its duel gains others while it's asking" {
  tab = open_blank_tab()
  open_beside_cat(tab)
  click_at(tab, 22, 1)
  is_heard = each(true, false)
  store_last_played(tab, home_save(:cottage, 3), is_heard: is_heard)
  if not is_heard { tab.click("Replace it") }
  expect not asks_to_replace(tab) and edits_made(tab) == 3
  expect stored_last_played(tab) == home_save(:cottage, 3)
}

test "the tap or the double click that brings up the question doesn't answer it" {
  set_time_limit(120s)
  (is_touch, button) = (each(true, false), each("Replace it", "Cancel"))
  tab = open_blank_tab()
  tab.resize(390, 844)
  open_beside_cat(tab)
  click_at(tab, 22, 1)
  (answer, board) = (tab.bounding_box(button), tab.bounding_box(sheet()))
  tab.press("escape")
  wait(1s)
  (x, y) = (answer.x + answer.width / 2.0 - board.x, answer.y + answer.height / 2.0 - board.y)
  if is_touch {
    pause = each(0s, 1s)
    for _ in 0..2 {
      wait(pause)
      tab.finger_down(sheet(), x, y)
      tab.finger_up()
    }
  } else {
    tab.point_at(sheet(), x, y)
    tab.double_click(sheet())
  }

  expect asks_to_replace(tab) and stored_last_played(tab) == home_save(:cat, 1)
}

// A duel for two people, whose edits are in these columns of the bottom row.
data Model { picture: Text, columns: List<Int> }

fn Model.leads_to(self, later: Model) -> Bool {
  @picture == later.picture and later.columns[..min(@columns.size, later.columns.size)] == @columns
}

fn is_showing(tab: BrowserTab, duel: Model) -> Bool {
  last = duel.columns.last() else return edits_made(tab) == 0
  edits_made(tab) == duel.columns.size and turn(tab).contains("({last}, 28)")
}

test "random edits, new duels and reloads in three tabs lose no duel without a yes" {
  set_time_limit(5m)
  var rng = random.new(each(0..4))
  tabs = [open_for_two(), open_tab("/"), open_tab("/")]
  var last_played = Model { picture: "Cottage", columns: [] }
  var duels = List.filled(tabs.size, last_played)
  for _ in 0..16 {
    number = rng.below(tabs.size)
    (tab, step) = (tabs[number], rng.below(6))
    var next = copy duels[number]
    if step == 0 {
      tab.reload()
    } else if step == 1 or next.columns.size == 9 {
      last_played = Model { picture: if rng.chance(0.5) { "Cottage" } else { "Cat" }, columns: [] }
      for button in ["New duel", last_played.picture, "Start"] { tab.click(button) }
      duels[number] = last_played
    } else {
      // Each edit has two places where it may be, so tabs often agree and often part.
      column = 3 * next.columns.size + 1 + rng.below(2)
      click_at(tab, column, 28)
      is_at_stake = not last_played.columns.is_empty() and not last_played.leads_to(next)
      expect asks_to_replace(tab) == is_at_stake
      is_made = not is_at_stake or rng.chance(0.5)
      if is_at_stake {
        tab.click(if is_made { "Replace it" } else { "Cancel" })
      }

      tab.hover(css("h1"))
      next.columns.push(column)
      if is_made {
        duels[number] = next
        last_played = next
      }
    }

    for i, each_tab in tabs {
      if duels[i].leads_to(last_played) { duels[i] = last_played }
      expect is_showing(each_tab, duels[i])
    }
  }

  expect is_showing(open_tab("/"), last_played)
}

// What another tab may have saved, while this one has three edits on the Cottage.
type Rival =
  | further
  | finished
  | earlier
  | other_seats
  | other_picture
  | other_unedited
  | other_over

table rivals_save(rival: Rival, seats: Seats) -> Text {
  :further        | _ => home_save(:cottage, 4, seats: seats)
  :finished       | _ => home_save(:cottage, 10, seats: seats)
  :earlier        | _ => home_save(:cottage, 2, seats: seats)
  :other_seats    | _ => home_save(:cottage, 4, seats: Seats { rival: :master })
  :other_picture  | _ => home_save(:cat, 9, seats: seats)
  :other_unedited | _ => home_save(:cat, 0, seats: seats)
  :other_over     | _ => home_save(:cat, 10, seats: seats)
}

test "no edit, mine or a computer's, takes one back or replaces an unfinished duel unasked" {
  set_time_limit(5m)
  (rival, is_heard, side) = (each(Rival.all), each(true, false), each(Paint.all))
  save = rivals_save(rival, Seats { side })
  tab = open_blank_tab()
  tab.set_frame_rate(4)
  store_last_played(tab, home_save(:cottage, 3, seats: Seats { side }))
  tab.visit("/")

  // The fourth edit is Blue's. It's under way when the other tab saves.
  if side == :blue {
    point_at(tab, 22, 1)
    tab.pointer_down()
    store_last_played(tab, save, is_heard: is_heard)
    tab.pointer_up()
  } else {
    wait(800ms)
    store_last_played(tab, save, is_heard: is_heard)
    wait(700ms)
  }

  (mine, last_played) = (stored_own(tab), stored_last_played(tab))
  is_at_stake = rival is :other_seats | :other_picture
  expect asks_to_replace(tab) == (is_at_stake and side == :blue)
  expect edits_made(tab)
    == if rival == :finished { 10 } else if asks_to_replace(tab) { 3 } else { 4 }
  expect (last_played == save) == (is_at_stake or rival is :further | :finished)
  expect (last_played == mine) == not is_at_stake
}
