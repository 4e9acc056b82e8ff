import random
import test_tabs { open_tab, wait }
import ../rules/sketches { along_bottom }
import ../testing/links {
  Opening, copy_for, cottage_link, open_list, open_row, play_opening, rows, start_by_link,
}
import ../testing/looking { edits_made, notices, players, sheet, state, turn }
import ../testing/playing { change_pixel }
import ../testing/saves { cottage_by_link, link_duel_key, store_link_duel, stored_link_duel }

with test_tabs

const not_saved = "This browser couldn't save that, so nothing has changed."

test "a duel by link takes my edit and then waits, even after a reload" {
  set_time_limit(120s)
  tab = open_tab("/")
  start_by_link(tab, "Cottage", "Red")
  expect players(tab) == ["Red · You", "Blue · Your friend"]
  expect state(tab) == "180 to 262, Your turn"
  change_pixel(tab, 11, 4)
  for _ in 0..2 {
    change_pixel(tab, 26, 6)
    for key in ["left", "enter"] { tab.press_in(sheet(), key) }
    wait(3s)
    expect state(tab) == "240 to 197, Waiting for Blue"
    expect turn(tab) == "Waiting for Blue / You erased (11, 4), a swing of 125 to Red."
    tab.reload()
  }
}

test "an edit or a start that can't be saved is refused, so a reload takes nothing back" {
  set_time_limit(120s)
  tab = open_tab("/")
  start_by_link(tab, "Cottage", "Red")
  tab.set_storage_full(true)
  if each(true, false) { change_pixel(tab, 11, 4) } else { start_by_link(tab, "Cat", "Red") }
  expect tab.is_visible(not_saved)
  expect state(tab) == "180 to 262, Your turn"
  tab.set_storage_full(false)
  change_pixel(tab, 11, 4)
  expect state(tab) == "240 to 197, Waiting for Blue"
}

test "a link or a Hide that can't be saved is refused, and the link opens once there's room" {
  set_time_limit(120s)
  Opening { a, second, .. } = play_opening()
  a.set_storage_full(true)
  a.visit(second)
  expect notices(a) == [not_saved] and state(a) == "240 to 197, Waiting for Blue"

  // The reload clears the first notice.
  a.reload()
  for button in ["All duels", "Hide"] { a.click(button) }
  expect notices(a) == [not_saved] and rows(a) == ["Waiting You're Red"]
  a.set_storage_full(false)
  a.visit(second)
  expect notices(a) == [] and state(a) == "240 to 344, Your turn"
}

test "a save that can't be read costs no other duel, and its link opens it afresh" {
  tab = open_list([cottage_by_link(1, 1, :red), cottage_by_link(2, 1, :blue)])
  tab.store(:local, link_duel_key(2), each("\{\"code\": 7}", save_of(cottage_by_link(1, 3, :blue))))
  tab.reload()
  expect rows(tab) == ["Waiting You're Red"]
  tab.visit(cottage_link(2, 1))
  tab.click("All duels")
  expect rows(tab) == ["Your turn You're Blue", "Waiting You're Red"]
}

test "two tabs keep in step, and a second duel on the same picture is separate" {
  set_time_limit(120s)
  Opening { a, b, second, .. } = play_opening()
  a.visit(second)
  other = open_tab(second, browser: "A")
  change_pixel(a, 13, 13)
  for tab in [other, a] {
    change_pixel(tab, 26, 6)
    expect state(tab) == "294 to 145, Waiting for Blue"
  }

  start_by_link(a, "Cottage", "Red")
  change_pixel(a, 22, 1)
  expect state(other) == "294 to 145, Waiting for Blue"
  b.visit(copy_for(a, "Blue"))
  expect state(b) == "207 to 262, Your turn" and notices(b) == []
  b.click("All duels")
  expect rows(b) == ["Your turn You're Blue", "Waiting You're Blue"]
}

test "a tab that has missed another's edits can't take them back, or edit a duel it hasn't seen" {
  set_time_limit(120s)
  (ahead, step) = (cottage_by_link(1, each(1, 2), :red), each("edit", "hide"))
  tab = open_list([cottage_by_link(1, 0, :red)])
  if step == "edit" { open_row(tab, 1) }
  store_link_duel(tab, ahead, is_heard: false)
  if step == "edit" {
    change_pixel(tab, 11, 4)
    expect edits_made(tab) == ahead.duel.edits.size
  } else {
    tab.click("Hide")
  }

  expect stored_link_duel(tab, 1) == save_of(LinkDuel { ..ahead, is_hidden: step == "hide" })
}

test "a tab that was asleep catches up when it's next shown" {
  tab = open_list([cottage_by_link(1, 0, :red)])
  open_row(tab, 1)
  tab.hide()
  store_link_duel(tab, cottage_by_link(1, 1, :red), is_heard: false)
  tab.show()
  expect state(tab).ends_with("Waiting for Blue")
}

test "when two tabs open links at the same moment, the older link doesn't undo the newer" {
  tab = open_tab(cottage_link(1, 3))

  // This is what a tab saves if it hasn't yet seen the first one's save.
  store_link_duel(tab, cottage_by_link(1, 1, :blue))
  for later in [tab, open_tab(cottage_link(1, 1))] { expect edits_made(later) == 3 }
}

// A duel as README.md tells it. Its edits are in these columns of the bottom row.
data Model { columns: List<Int>, side: Paint }

fn turn_after(columns: [Int]) -> Paint {
  if columns.size % 2 == 0 { :red } else { :blue }
}

test "random links, edits and reloads in two tabs go as a model does" {
  set_time_limit(5m)
  var rng = random.new(each(0..3))
  tabs = [open_tab("/"), open_tab("/")]
  var duels = Map<DuelId, Model>(), shown: List<DuelId?> = [none, none]
  for _ in 0..20 {
    number = rng.below(2)
    (tab, step) = (tabs[number], rng.below(8))
    if shown[number] is some(id) and step < 4 {
      edit model = duels[id]
      if step == 0 {
        tab.reload()
      } else if step == 1 {
        tab.click("All duels")
        expect rows(tab).size == duels.size
        shown[number] = none
      } else if model.columns.size < 9 {
        column = 3 * model.columns.size + 1
        change_pixel(tab, column, 28)
        if turn_after(model.columns) == model.side { model.columns.push(column) }
      }
    } else {
      // Each edit has two places where it may be, and a link mostly agrees with what's known.
      id = rng.below(2)
      columns = List.filled_by(rng.below(9), i => 3 * i + if rng.chance(0.1) { 2 } else { 1 })
      tab.visit("/?duel={Link { id, duel: along_bottom(columns) }.code()}")
      shown[number] = id

      var due: List<Text> = []
      if edit duels.get(id) is some(model) {
        var agreed = 0
        while agreed < columns.size and model.columns.get(agreed) == columns[agreed] { agreed += 1 }
        if agreed == columns.size {
          due = ["That link has no new edit."]
        } else if agreed < model.columns.size {
          due = ["That link differs from your duel at edit {agreed + 1}."]
        } else {
          model.columns = columns
        }
      } else {
        duels[id] = Model { columns, side: turn_after(columns) }
      }

      expect notices(tab) == due
    }

    for i, each_tab in tabs {
      model = duels[shown[i] else continue]
      expect edits_made(each_tab) == model.columns.size
      expect each_tab.is_visible("{model.side.title} · You")
      if model.columns.last() is some(last) { expect turn(each_tab).contains("({last}, 28)") }
    }
  }
}
