import test_tabs { css, open_blank_tab, open_tab, role }
import ./rules/gallery { Exhibit }
import ./rules/sketches { close_race }
import ./testing/links { Opening, RefusingCopier, copy_for, play_opening, rows, start_by_link }
import ./testing/looking {
  chosen_tiles, edits_left, edits_made, edits_to_come, figures, notices, players, shows_new_duel,
  state, turn, warns_of_start,
}
import ./testing/playing {
  change_pixel, click_along_bottom, click_at, copied_link, decline, draw_wall, go_to, open_for_two,
  open_over_unfinished,
}
import ./testing/saves { home_save, store_last_played, store_own, stored_last_played }

with test_tabs

test "a link opens its picture in another browser, and a reload there keeps the edits" {
  tab = open_tab("/")
  for button in ["Draw", "Clear"] { tab.click(button) }
  click_at(tab, 1, 1)
  drawn = tab.texts(css(".balance b"))
  tab.click("Copy a link to this picture")
  expect tab.is_visible("Copied a link to this picture.")

  friend = open_tab(copied_link(tab), browser: "friend")
  expect figures(friend) == drawn and not friend.address().contains("picture")
  click_at(friend, 6, 6)
  friend.reload()
  expect edits_left(friend)[0] == "4 edits left"
}

test "the header's button copies just the starting picture of a duel by link" {
  tab = open_tab("/")
  start_by_link(tab, "Cat", "Red")
  change_pixel(tab, 1, 28)
  tab.click("Copy a link to this picture")
  expect (tab.copied() else "").ends_with("/?picture={encode(Exhibit.cat.picture())}")
}

test "if copying a picture's link fails, the page says so and shows no address"
    with Copier = RefusingCopier {} {
  tab = open_tab("/")
  tab.click("Copy a link to this picture")
  expect notices(tab) == ["This browser wouldn't copy the link."]
  expect tab.copied() is none and not tab.screen().contains("?picture=")
}

test "a damaged link says so, and the page still opens" {
  tab = open_tab("/?picture=0-100-5-abc")
  expect tab.is_visible("That link's picture is damaged, so it wasn't opened.")
  expect figures(tab) == ["180", "262"]
}

// It's copied in another browser, so that it isn't this one's drawing.
fn wall_link() -> Text {
  tab = open_tab("/", browser: "friend")
  draw_wall(tab)
  tab.click("Copy a link to this picture")
  copied_link(tab)
}

test "a link asks before it ends an unfinished duel, and declining keeps that for good" {
  set_time_limit(120s)
  tab = open_over_unfinished(wall_link())
  expect shows_new_duel(tab) and chosen_tiles(tab) == ["From the link"]
  expect warns_of_start(tab)
  decline(tab)
  expect figures(tab) == ["207", "262"] and turn(tab).starts_with("Blue's turn")
  tab.reload()
  for later in [tab, open_tab("/")] {
    expect not shows_new_duel(later)
    expect figures(later) == ["207", "262"] and turn(later).starts_with("Blue's turn")
  }
}

test "Start opens the link's picture, and a reload keeps it" {
  set_time_limit(120s)
  tab = open_over_unfinished(wall_link())
  tab.click("Start")
  for _ in 0..2 {
    expect figures(tab) == ["476", "280"] and turn(tab).starts_with("Red's turn")
    expect edits_to_come(tab) == 10 and not shows_new_duel(tab)
    tab.reload()
  }
}

test "a damaged link only says so, even over an unfinished duel" {
  set_time_limit(120s)
  tab = open_over_unfinished("/?picture=0-100-5-abc")
  expect tab.is_visible("That link's picture is damaged, so it wasn't opened.")
  expect figures(tab) == ["207", "262"] and not shows_new_duel(tab)
}

test "a link opens at once if there's no duel, or it has no edit, or it's over" {
  set_time_limit(120s)
  link = wall_link()
  if each(none, some(0), some(10)) is some(edits) {
    earlier = open_for_two()
    click_along_bottom(earlier, edits)
    earlier.close()
  }

  tab = open_tab(link)
  expect figures(tab) == ["476", "280"] and not shows_new_duel(tab)
}

test "a link changes nothing exactly when this tab's duel or the last one played is unfinished" {
  set_time_limit(5m)
  (own, latest) = (each(none, some(0), some(1), some(9), some(10)), each(0, 1, 9, 10))
  tab = open_blank_tab()
  store_own(tab, own.map(edits => home_save(:cat, edits)))
  store_last_played(tab, home_save(:fish, latest))
  tab.visit("/?picture={close_race}")
  if own is some(1..=9) or latest is 1..=9 {
    expect shows_new_duel(tab)
    tab.reload()
    expect edits_made(tab) == (own else latest)
    expect stored_last_played(tab) == home_save(:fish, latest)
  } else {
    expect figures(tab) == ["253", "222"] and not shows_new_duel(tab)
  }
}

test "a picture's link goes to the Duel screen, and only warns of a Start that ends a duel" {
  set_time_limit(120s)
  tab = open_for_two()
  start_by_link(tab, "Cat", "Red")
  change_pixel(tab, 1, 28)
  tab.visit("/?picture={close_race}")
  expect state(tab) == "253 to 222, Red's turn"
  change_pixel(tab, 3, 11)
  go_to(tab, "By link")
  tab.visit("/?picture={close_race}")
  expect warns_of_start(tab)
  tab.click(css("dialog button", text: "By link"))
  expect not warns_of_start(tab)
  tab.click("Start")
  expect state(tab) == "253 to 222, Your turn"
  go_to(tab, "Duel")
  expect state(tab) == "270 to 134, Blue's turn"
}

test "each link gives the friend their turn, and a reload keeps it" {
  set_time_limit(120s)
  a = open_tab("/", browser: "A")
  start_by_link(a, "Cottage", "Red")
  expect not a.has_text(css("main"), "Copy the link for")
  change_pixel(a, 11, 4)
  b = open_tab(copy_for(a, "Blue"), browser: "B")
  expect notices(a) == ["Copied. Now send it to your friend."]
  expect players(b) == ["Red · Your friend", "Blue · You"]
  expect turn(b) == "Your turn / Your friend erased (11, 4), a swing of 125 to Red."
  expect notices(b) == [] and not b.is_visible(role(:dialog)) and not b.address().contains("duel")
  change_pixel(b, 12, 5)
  expect state(b) == "240 to 197, Your turn"
  change_pixel(b, 7, 17)
  a.visit(copy_for(b, "Red"))
  for _ in 0..2 {
    expect state(a) == "240 to 344, Your turn" and notices(a) == []
    a.reload()
  }
}

test "a link with no new edit says so, and brings back a hidden row" {
  set_time_limit(120s)
  Opening { b, first, second, .. } = play_opening()
  for link in [first, second] {
    b.visit(link)
    expect notices(b) == ["That link has no new edit."]
    expect state(b) == "240 to 344, Waiting for Red"
  }

  for button in ["All duels", "Hide"] { b.click(button) }
  b.visit(second.replace("0a030610", "0a0306"))
  expect rows(b) == [] and b.has_text(css(".duels"), "To begin, press New duel")
  b.visit(first)
  expect state(b) == "240 to 344, Waiting for Red"
  b.click("All duels")
  expect rows(b) == ["Waiting You're Blue"] and not b.has_text(css(".duels"), "To begin")
}

test "a link that differs names the edit, and leaves the duel as it was" {
  set_time_limit(120s)
  Opening { a, first, second, .. } = play_opening()
  c = open_tab(first, browser: "C")
  change_pixel(c, 26, 6)
  expect state(c) == "240 to 224, Waiting for Red"
  a.visit(second)
  later = open_tab(copy_for(c, "Red"), browser: "A")
  expect notices(later) == ["That link differs from your duel at edit 2."]
  for tab in [later, a] { expect state(tab) == "240 to 344, Your turn" }
}

test "a link adds the edits that I made on another device, and I keep my bucket" {
  set_time_limit(120s)
  Opening { a, second, .. } = play_opening()
  phone = open_tab(second, browser: "A's phone")
  change_pixel(phone, 13, 13)
  a.visit(copy_for(phone, "Blue"))
  expect state(a) == "294 to 145, Waiting for Blue" and notices(a) == []
}

const damaged = "That link's duel is damaged, so it wasn't opened."

test "a link that's cut short, breaks the rules or has another picture only says so" {
  set_time_limit(120s)
  Opening { a, second, .. } = play_opening()
  saves = a.stored_keys(:local).map(key => a.stored(:local, key))
  for link in [
    "{second[..second.size - 1]}",
    "{second[..second.size - 30]}",
    "/?duel=",
    second.replace("0a030610", "0a030b04"),
    second.replace(encode(Exhibit.cottage.picture()), encode(Exhibit.cat.picture())),
  ] {
    a.visit(link)
    expect notices(a) == [damaged] and state(a) == "240 to 197, Waiting for Blue"
  }

  expect a.stored_keys(:local).map(key => a.stored(:local, key)) == saves
  for cut in [1, 30] {
    c = open_tab("{second[..second.size - cut]}", browser: "C")
    expect notices(c) == [damaged] and state(c) == "180 to 262, Your turn"
    go_to(c, "By link")
    expect rows(c) == [] and c.has_text(css(".duels"), "To begin, press New duel")
  }
}
