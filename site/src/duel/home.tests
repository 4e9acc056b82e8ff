// The Duel screen's duel, over reloads and between tabs.
import random
import test_tabs { BrowserTab, css, open_blank_tab, open_tab, wait }
import ../rules/grid { Paint }
import ../rules/sketches { close_race }
import ../testing/looking { asks_to_replace, edits_made, figures, sheet, state, turn }
import ../testing/playing {
  change_pixel, click_along_bottom, click_at, open_for_two, point_at, tap_at,
}
import ../testing/saves { home_save, store_last_played, stored_last_played, stored_own }

with test_tabs

test "a reload keeps the edits and the players" {
  tab = open_for_two()
  click_at(tab, 22, 1)
  tab.reload()
  wait(3s)
  expect figures(tab) == ["207", "262"] and turn(tab).starts_with("Blue's turn")
}

test "a link that's opened in another tab doesn't cost this one its duel" {
  tab = open_for_two()
  click_at(tab, 22, 1)
  other = open_tab("/?picture={close_race}")
  other.click("Start")
  expect figures(other) == ["253", "222"]
  tab.reload()
  expect figures(tab) == ["207", "262"]
}

test "a tab also keeps a duel that it has resumed and not yet edited" {
  earlier = open_for_two()
  click_at(earlier, 22, 1)
  earlier.close()
  tab = open_tab("/")
  open_tab("/?picture={close_race}").click("Start")
  tab.reload()
  expect figures(tab) == ["207", "262"]
}

test "a reload never takes an edit back, whatever other tabs have done" {
  set_time_limit(5m)
  var rng = random.new(each(0..4))
  first = open_for_two()
  click_at(first, 1, 27)
  tabs = [first, open_tab("/"), open_tab("/")]

  // The tabs keep in step, so each edit goes on from the last, wherever that was made.
  for made in 2..=9 {
    (editor, reloader) = (rng.below(tabs.size), rng.below(tabs.size))
    click_at(tabs[editor], 2 * made - 1, 27)
    tabs[editor].hover(css("h1"))

    tabs[reloader].reload()
    expect edits_made(tabs[reloader]) == made
    expect turn(tabs[reloader]).contains("({2 * made - 1}, 27)")
  }

  expect edits_made(open_tab("/")) == 9
}

test "a tab takes up the edits that another has added to its duel" {
  set_time_limit(120s)
  tab = open_for_two()
  change_pixel(tab, 11, 4)
  other = open_tab("/")
  change_pixel(other, 7, 17)
  change_pixel(other, 13, 13)
  other.close()
  expect state(tab) == "294 to 145, Blue's turn"
  change_pixel(tab, 26, 6)
  for later in [tab, open_tab("/")] { expect state(later) == "294 to 172, Red's turn" }
}

test "a tab that was asleep takes them up when it's next shown, and a reload keeps them" {
  tab = open_for_two()
  tab.hide()
  store_last_played(tab, home_save(:cottage, 2), is_heard: false)
  tab.show()
  expect edits_made(tab) == 2
  store_last_played(tab, home_save(:cat, 1))
  tab.reload()
  expect edits_made(tab) == 2
}

test "an aim at the older position makes no edit, however it's followed up" {
  set_time_limit(120s)
  (way, is_heard) = (each("mouse", "finger", "key"), each(true, false))
  tab = open_for_two()
  tab.focus(sheet())
  if way == "finger" { tap_at(tab, 22, 1) } else { point_at(tab, 22, 1) }
  store_last_played(tab, home_save(:cottage, 2), is_heard: is_heard)
  match way {
    "mouse" => {
      tab.pointer_down()
      tab.pointer_up()
    }
    "finger" => tap_at(tab, 22, 1)
    else => tab.press("enter")
  }

  expect edits_made(tab) == 2
  click_at(tab, 11, 4)
  expect edits_made(tab) == 3
}

test "a tab keeps the edits that it couldn't save, and still takes up further ones" {
  tab = open_for_two()
  tab.set_storage_full(true)
  click_at(tab, 1, 28)
  tab.hide()
  tab.show()
  expect edits_made(tab) == 1
  tab.set_storage_full(false)
  store_last_played(tab, home_save(:cottage, 3))
  expect edits_made(tab) == 3
}

test "a duel that's begun again when storage is full doesn't take its old edits back up" {
  tab = open_for_two()
  click_along_bottom(tab, 2)
  tab.set_storage_full(true)
  for button in ["New duel", "Start"] { tab.click(button) }
  click_at(tab, 22, 1)
  expect state(tab) == "207 to 262, Blue's turn"
}

// A duel for two people, whose edits are in these columns of the bottom row.
data Model { picture: Text, columns: List<Int> }

fn Model.leads_to(self, later: Model) -> Bool {
  @picture == later.picture and later.columns[..min(@columns.size, later.columns.size)] == @columns
}

fn is_showing(tab: BrowserTab, duel: Model) -> Bool {
  last = duel.columns.last() else return edits_made(tab) == 0
  edits_made(tab) == duel.columns.size and turn(tab).contains("({last}, 28)")
}

test "random edits, new duels and reloads in three tabs lose no duel without a yes" {
  set_time_limit(5m)
  var rng = random.new(each(0..4))
  tabs = [open_for_two(), open_tab("/"), open_tab("/")]
  var last_played = Model { picture: "Cottage", columns: [] }
  var duels = List.filled(tabs.size, last_played)
  for _ in 0..16 {
    number = rng.below(tabs.size)
    (tab, step) = (tabs[number], rng.below(6))
    var next = copy duels[number]
    if step == 0 {
      tab.reload()
    } else if step == 1 or next.columns.size == 9 {
      last_played = Model { picture: if rng.chance(0.5) { "Cottage" } else { "Cat" }, columns: [] }
      for button in ["New duel", last_played.picture, "Start"] { tab.click(button) }
      duels[number] = last_played
    } else {
      // Each edit has two places where it may be, so tabs often agree and often part.
      column = 3 * next.columns.size + 1 + rng.below(2)
      click_at(tab, column, 28)
      is_at_stake = not last_played.columns.is_empty() and not last_played.leads_to(next)
      expect asks_to_replace(tab) == is_at_stake
      is_made = not is_at_stake or rng.chance(0.5)
      if is_at_stake {
        tab.click(if is_made { "Replace it" } else { "Cancel" })
      }

      tab.hover(css("h1"))
      next.columns.push(column)
      if is_made {
        duels[number] = next
        last_played = next
      }
    }

    for i, each_tab in tabs {
      if duels[i].leads_to(last_played) { duels[i] = last_played }
      expect is_showing(each_tab, duels[i])
    }
  }

  expect is_showing(open_tab("/"), last_played)
}

// What another tab may have saved, while this one has three edits on the Cottage.
type OtherSave =
  | further
  | finished
  | earlier
  | other_seats
  | other_picture
  | other_unedited
  | other_over

table text_of(other: OtherSave, seats: Seats) -> Text {
  :further        | _ => home_save(:cottage, 4, seats: seats)
  :finished       | _ => home_save(:cottage, 10, seats: seats)
  :earlier        | _ => home_save(:cottage, 2, seats: seats)
  :other_seats    | _ => home_save(:cottage, 4, seats: Seats { rival: :master })
  :other_picture  | _ => home_save(:cat, 9, seats: seats)
  :other_unedited | _ => home_save(:cat, 0, seats: seats)
  :other_over     | _ => home_save(:cat, 10, seats: seats)
}

test "no edit, mine or a computer's, takes one back or replaces an unfinished duel unasked" {
  set_time_limit(5m)
  (other, is_heard, side) = (each(OtherSave.all), each(true, false), each(Paint.all))
  save = text_of(other, Seats { side })
  tab = open_blank_tab()
  tab.set_frame_rate(4)
  store_last_played(tab, home_save(:cottage, 3, seats: Seats { side }))
  tab.visit("/")

  // The fourth edit is Blue's. It's under way when the other tab saves.
  if side == :blue {
    point_at(tab, 22, 1)
    tab.pointer_down()
    store_last_played(tab, save, is_heard: is_heard)
    tab.pointer_up()
  } else {
    wait(800ms)
    store_last_played(tab, save, is_heard: is_heard)
    wait(700ms)
  }

  (mine, last_played) = (stored_own(tab), stored_last_played(tab))
  is_at_stake = other is :other_seats | :other_picture
  expect asks_to_replace(tab) == (is_at_stake and side == :blue)
  expect edits_made(tab)
    == if other == :finished { 10 } else if asks_to_replace(tab) { 3 } else { 4 }
  expect (last_played == save) == (is_at_stake or other is :further | :finished)
  expect (last_played == mine) == not is_at_stake
}
