import test_tabs { BrowserTab, becomes_true, css, open_blank_tab, open_tab, wait }
import ../testing/links {
  Opening, copy_for, cottage_link, open_list, open_row, play_opening, rows, start_by_link,
}
import ../testing/looking {
  asks_to_play_on, edits_left, edits_made, notices, players, sheet, shown_screen, state, turn,
}
import ../testing/playing { change_pixel, decline, go_to }
import ../testing/saves {
  cottage_by_link, home_save, store_last_played, store_own, stored_last_played, stored_link_duel,
  stored_own,
}

with test_tabs

const button = "Play on against the Inker"

// A starts a duel by link on the Cottage as Red, erases (11, 4) and copies the link.
fn first_edit() -> (BrowserTab, Text) {
  a = open_tab("/", browser: "A")
  start_by_link(a, "Cottage", "Red")
  change_pixel(a, 11, 4)
  (a, copy_for(a, "Blue"))
}

fn wait_for_inker() { wait(3s) }

test "the Inker takes over from the edits so far, and a reload or a new tab keeps the duel" {
  set_time_limit(120s)
  (a, _) = first_edit()
  a.click(button)
  expect shown_screen(a) == "Duel"
  expect state(a) == "240 to 197, The Inker is thinking…"
  wait_for_inker()
  change_pixel(a, 12, 5)
  expect state(a) == "240 to 344, Your turn"
  a.reload()
  for tab in [a, open_tab("/", browser: "A")] {
    expect state(tab) == "240 to 344, Your turn"
      and players(tab) == ["Red · You", "Blue · The Inker"]
    expect turn(tab).contains("The Inker erased (7, 17)")
    expect edits_left(tab) == ["4 edits left", "4 edits left"]
  }
}

test "Blue keeps its bucket, and it's the Inker whoever the Duel screen's opponent was" {
  set_time_limit(120s)
  (_, link) = first_edit()
  b = open_tab("/", browser: "B")
  if each(none, some("Master"), some("A friend")) is some(opponent) {
    for step in ["New duel", opponent, "Start"] { b.click(step) }
  }

  b.visit(link)
  change_pixel(b, 7, 17)
  b.click(button)
  wait_for_inker()
  expect state(b) == "294 to 145, Your turn" and players(b) == ["Red · The Inker", "Blue · You"]
  expect turn(b).contains("The Inker erased (13, 13)")
  go_to(b, "By link")
  expect state(b) == "240 to 344, Waiting for Red"
}

test "no edit against the Inker gets into the duel by link, and the friend can still answer" {
  set_time_limit(120s)
  (a, link) = first_edit()
  a.click(button)
  wait_for_inker()
  change_pixel(a, 18, 21)
  expect state(a) == "240 to 125, The Inker is thinking…"
  wait_for_inker()
  expect state(a) == "240 to 344, Your turn" and turn(a).contains("The Inker erased (18, 14)")
  go_to(a, "By link")
  expect state(a) == "240 to 197, Waiting for Blue" and copy_for(a, "Blue") == link

  b = open_tab(link, browser: "B")
  change_pixel(b, 26, 6)
  a.visit(copy_for(b, "Red"))
  expect state(a) == "240 to 224, Your turn" and notices(a) == []
  go_to(a, "Duel")
  expect state(a) == "240 to 344, Your turn"
}

test "the Inker makes the tenth edit, the account lists all ten, and a swap starts afresh" {
  set_time_limit(5m)
  Opening { a, b, second, .. } = play_opening()
  var link = second
  for i, (column, row) in [(13, 13), (11, 6), (9, 6), (11, 22), (18, 21), (18, 18), (24, 21)] {
    (tab, friend) = if i % 2 == 0 { (a, "Blue") } else { (b, "Red") }
    tab.visit(link)
    change_pixel(tab, column, row)
    link = copy_for(tab, friend)
  }

  expect state(a) == "359 to 141, Waiting for Blue"
  a.set_frame_rate(10)
  a.click(button)
  expect becomes_true(15s, () => state(a) == "288 to 296, The Inker wins by 8 pixels")
  account = a.texts(css(".history span"))
  expect account.map(line => line.cut(' ').1 else "").join(" ")
    == "(11, 4) (7, 17) (13, 13) (11, 6) (9, 6) (11, 22) (18, 21) (18, 18) (24, 21) (12, 16)"
  expect account[9] == "Drew (12, 16)"

  go_to(a, "By link")
  a.click("All duels")
  expect rows(a) == ["Waiting You're Red"]
  go_to(a, "Duel")
  a.click("Swap buckets")
  expect state(a) == "180 to 262, The Inker is thinking…"
  expect players(a) == ["Red · The Inker", "Blue · You"] and edits_made(a) == 0
}

test "a duel with no edit yet can be played on" {
  set_time_limit(120s)
  a = open_tab("/")
  start_by_link(a, "Cat", "Blue")
  a.click(button)
  wait_for_inker()
  expect state(a) == "341 to 266, Your turn" and turn(a).contains("The Inker drew (5, 14)")
  go_to(a, "By link")
  expect state(a) == "321 to 287, Waiting for Red"
}

test "the button is only offered on a waiting duel, after the one that copies the link" {
  set_time_limit(120s)
  a = open_tab("/", browser: "A")
  start_by_link(a, "Cottage", "Red")
  expect not a.is_visible(button)
  change_pixel(a, 11, 4)
  expect a.texts(css(".panel > button")) == ["All duels", "Copy the link for Blue", button]
  expect a.texts(css("main .primary")) == ["Copy the link for Blue"]
  expect not open_tab(copy_for(a, "Blue"), browser: "B").is_visible(button)
  a.click("All duels")
  expect not a.is_visible(button)
  open_row(a, 1)
  a.click(button)
  expect not a.is_visible(button)
  wait_for_inker()
  expect not a.is_visible(button)
}

test "the button is offered up to the friend's last turn, and to neither side after ten edits" {
  set_time_limit(120s)
  (edits, is_red) = (each(8, 9, 10), each(true, false))
  tab = open_list([cottage_by_link(1, edits, if is_red { :red } else { :blue })])
  open_row(tab, 1)
  expect tab.is_visible(button) == (edits == if is_red { 9 } else { 8 })
}

test "the duel by link keeps its save and its place, and the Inker may edit while it's shown" {
  set_time_limit(120s)
  tab = open_list([cottage_by_link(1, 3, :red), cottage_by_link(2, 2, :blue)])
  save = stored_link_duel(tab, 1)
  open_row(tab, 2)
  tab.click(button)
  go_to(tab, "By link")
  wait_for_inker()
  expect edits_made(tab) == 3 and stored_link_duel(tab, 1) == save
  tab.click("All duels")
  expect rows(tab) == ["Waiting You're Blue", "Waiting You're Red"]
  go_to(tab, "Duel")
  expect edits_made(tab) == 4
}

test "playing on goes ahead when storage is full, as any duel on the Duel screen does" {
  set_time_limit(120s)
  (a, _) = first_edit()
  a.set_storage_full(true)
  a.click(button)
  wait_for_inker()
  expect state(a) == "240 to 344, Your turn"
  go_to(a, "By link")
  expect state(a) == "240 to 197, Waiting for Blue"
}

// Shows a duel by link with three edits. The Duel screen's saves have this many.
fn open_waiting(own: Int, latest: Int) -> BrowserTab {
  tab = open_list([cottage_by_link(1, 3, :red)])
  open_row(tab, 1)
  store_own(tab, home_save(:cat, own))
  store_last_played(tab, home_save(:fish, latest))
  tab.reload()
  tab
}

test "it asks exactly when this tab's duel or the last one played is unfinished" {
  set_time_limit(120s)
  (own, latest) = each((0, 0), (10, 10), (1, 0), (9, 10), (0, 1), (10, 9))
  tab = open_waiting(own, latest)
  tab.click(button)
  expect asks_to_play_on(tab) == (own is 1..=9 or latest is 1..=9)
  if asks_to_play_on(tab) { tab.click("Play on") }
  for later in [tab, open_tab("/")] {
    expect players(later) == ["Red · You", "Blue · The Inker"] and edits_made(later) == 3
  }
}

test "declining keeps both unfinished duels, and the button can be pressed again" {
  set_time_limit(120s)
  tab = open_waiting(2, 5)
  tab.click(button)
  expect tab.is_focused("Cancel")
  decline(tab)
  wait_for_inker()
  expect not asks_to_play_on(tab) and state(tab).ends_with("Waiting for Blue")
  expect stored_own(tab) == home_save(:cat, 2)
  expect stored_last_played(tab) == home_save(:fish, 5)
  tab.click(button)
  expect asks_to_play_on(tab)
}

test "playing on a second time asks, and then begins again from the duel by link" {
  set_time_limit(120s)
  (a, _) = first_edit()
  a.click(button)
  wait_for_inker()
  change_pixel(a, 18, 21)
  go_to(a, "By link")
  for step in [button, "Play on"] { a.click(step) }
  a.reload()
  wait_for_inker()
  expect state(a) == "240 to 344, Your turn" and edits_made(a) == 2
}

test "the question goes if another tab adds edits, even if the duel is then waiting again" {
  set_time_limit(120s)
  tab = open_waiting(2, 5)
  tab.click(button)
  edits = each(4, 5)
  _ = open_tab(cottage_link(1, edits))
  expect not asks_to_play_on(tab) and edits_made(tab) == edits
  expect stored_own(tab) == home_save(:cat, 2)
}

test "a phone shows the whole sheet and the link's button, and playing on goes back to the top" {
  set_time_limit(120s)
  (width, height) = each((390, 844), (844, 390))
  tab = open_blank_tab()
  if each(true, false) { tab.add_touch_screen() }
  tab.resize(width, height)
  tab.visit("/")
  start_by_link(tab, "Cottage", "Red")
  change_pixel(tab, 11, 4)
  for part in [css("h1"), sheet(), "Copy the link for Blue"] {
    box = tab.bounding_box(part)
    expect box.y >= 0.0 and box.y + box.height <= F64(height)
  }

  expect not tab.overflows_horizontally(css("html, .tile, .panel"))
  tab.scroll_by(css(".turn"), 0.0, 200.0)
  expect tab.bounding_box(css("h1")).y < 0.0
  tab.click(button)
  expect tab.bounding_box(css("h1")).y >= 0.0 and players(tab) == ["Red · You", "Blue · The Inker"]
}

test "a double click on the button does just what a click does, whether or not it asks" {
  set_time_limit(120s)
  ((width, height), edits) = (each((1280, 800), (390, 844)), each(0, 2))
  screens = [false, true].map(is_double => {
    tab = open_waiting(edits, edits)
    tab.resize(width, height)
    if is_double { tab.double_click(button) } else { tab.click(button) }
    expect asks_to_play_on(tab) == (edits > 0)
    seen = tab.screen()
    tab.close()
    seen
  })

  expect screens[0] == screens[1]
}
