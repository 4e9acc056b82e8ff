import test_tabs { css, open_tab, wait }
import ../looking { click_at, open_for_two, point_at, sheet, turn }
import ../rules/sketches { close_race }
import ./playing { change_pixel, go_to, start, state }

with test_tabs

test "a duel by link takes my edit and then waits, even after a reload" {
  set_time_limit(120s)
  tab = open_tab("/")
  start(tab, "Cottage", "Red")
  expect tab.texts(css(".player h2")) == ["Red · You", "Blue · Your friend"]
  expect state(tab) == "180 to 262, Your turn"
  change_pixel(tab, 11, 4)
  for _ in 0..2 {
    change_pixel(tab, 26, 6)
    for key in ["left", "enter"] { tab.press_in(sheet(), key) }
    wait(3s)
    expect state(tab) == "240 to 197, Waiting for Blue"
    expect turn(tab) == "Waiting for Blue / You erased (11, 4), a swing of 125 to Red."
    tab.reload()
  }
}

test "the Duel screen keeps its duel and its players, and a reload there stays there" {
  set_time_limit(120s)
  tab = open_for_two()
  change_pixel(tab, 22, 1)
  start(tab, "Cat", "Blue")
  expect state(tab) == "321 to 287, Waiting for Red"
  go_to(tab, "Duel")
  expect state(tab) == "207 to 262, Blue's turn"
  tab.reload()
  expect state(tab) == "207 to 262, Blue's turn" and state(open_tab("/")) == state(tab)
  go_to(tab, "By link")
  expect state(tab) == "321 to 287, Waiting for Red"
}

test "the computer plays on in its own duel, and never aims or edits in a duel by link" {
  set_time_limit(120s)
  tab = open_tab("/")
  click_at(tab, 21, 0)
  start(tab, "Cottage", "Blue")
  for _ in 0..3 {
    wait(800ms)
    expect state(tab) == "180 to 262, Waiting for Red"
  }

  go_to(tab, "Duel")
  expect state(tab) == "207 to 409, Your turn"
}

test "an aim isn't carried from one screen's duel to the other's" {
  tab = open_tab("/")
  start(tab, "Cottage", "Red")
  tab.press_in(sheet(), "left")
  expect tab.is_visible("Draw (14, 15)")
  go_to(tab, "Duel")
  expect not tab.is_visible("Draw (14, 15)")
}

test "a picture's link goes to the Duel screen, and only warns of a Start that ends a duel" {
  set_time_limit(120s)
  tab = open_for_two()
  start(tab, "Cat", "Red")
  change_pixel(tab, 1, 28)
  tab.visit("/?picture={close_race}")
  expect state(tab) == "253 to 222, Red's turn"
  change_pixel(tab, 3, 11)
  go_to(tab, "By link")
  tab.visit("/?picture={close_race}")
  expect tab.is_visible("Start ends your unfinished duel.")
  tab.click(css("dialog button", text: "By link"))
  expect not tab.is_visible("Start ends your unfinished duel.")
  tab.click("Start")
  expect state(tab) == "253 to 222, Your turn"
  go_to(tab, "Duel")
  expect state(tab) == "270 to 134, Blue's turn"
}

test "New duel offers the opponent and the bucket of the duel that's shown" {
  tab = open_tab("/")
  start(tab, "Cat", "Blue")
  for (screen, due) in [("By link", "Cat By link Blue"), ("Duel", "Cottage Inker Red")] {
    go_to(tab, screen)
    tab.click("New duel")
    expect tab.texts(css("dialog [aria-pressed=true]")).join(" ") == due
    tab.click("Cancel")
  }
}

test "an edit or a start that can't be saved is refused, so a reload takes nothing back" {
  set_time_limit(120s)
  tab = open_tab("/")
  start(tab, "Cottage", "Red")
  tab.set_storage_full(true)
  if each(true, false) { change_pixel(tab, 11, 4) } else { start(tab, "Cat", "Red") }
  expect tab.is_visible("This browser couldn't save that, so nothing has changed.")
  expect state(tab) == "180 to 262, Your turn"
  tab.set_storage_full(false)
  change_pixel(tab, 11, 4)
  expect state(tab) == "240 to 197, Waiting for Blue"
}
