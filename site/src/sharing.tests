import test_tabs { BrowserTab, css, open_blank_tab, open_tab }
import ./rules/gallery { Exhibit }
import ./rules/sketches { close_race }
import ./testing/looking {
  chosen_tiles, edits_left, edits_made, edits_to_come, figures, shows_new_duel, turn,
  warns_of_start,
}
import ./testing/playing {
  click_along_bottom, click_at, copied_link, decline, draw_wall, open_for_two,
}
import ./testing/saves { home_save, store_last_played, store_own, stored_last_played }

with test_tabs

test "a link opens its picture in another browser, and a reload there keeps the edits" {
  tab = open_tab("/")
  for button in ["Draw", "Clear"] { tab.click(button) }
  click_at(tab, 1, 1)
  drawn = tab.texts(css(".balance b"))
  tab.click("Copy a link to this picture")
  expect tab.is_visible("Copied a link to this picture.")

  friend = open_tab(copied_link(tab), browser: "friend")
  expect figures(friend) == drawn and not friend.address().contains("picture")
  click_at(friend, 6, 6)
  friend.reload()
  expect edits_left(friend)[0] == "4 edits left"
}

test "a damaged link says so, and the page still opens" {
  tab = open_tab("/?picture=0-100-5-abc")
  expect tab.is_visible("That link's picture is damaged, so it wasn't opened.")
  expect figures(tab) == ["180", "262"]
}

// It's copied in another browser, so that it isn't this one's drawing.
fn wall_link() -> Text {
  tab = open_tab("/", browser: "friend")
  draw_wall(tab)
  tab.click("Copy a link to this picture")
  copied_link(tab)
}

// Makes one edit on the cottage, and then opens the link in that tab, or in a new one without it.
fn open_over_unfinished(link: Str) -> BrowserTab {
  tab = open_for_two()
  click_at(tab, 22, 1)
  if each(true, false) {
    tab.visit(link)
    return tab
  }

  tab.close()
  open_tab(link)
}

test "a link asks before it ends an unfinished duel, and declining keeps that for good" {
  set_time_limit(120s)
  tab = open_over_unfinished(wall_link())
  expect shows_new_duel(tab) and chosen_tiles(tab) == ["From the link"]
  expect warns_of_start(tab)
  decline(tab)
  expect figures(tab) == ["207", "262"] and turn(tab).starts_with("Blue's turn")
  tab.reload()
  for later in [tab, open_tab("/")] {
    expect not shows_new_duel(later)
    expect figures(later) == ["207", "262"] and turn(later).starts_with("Blue's turn")
  }
}

test "Start opens the link's picture, and a reload keeps it" {
  set_time_limit(120s)
  tab = open_over_unfinished(wall_link())
  tab.click("Start")
  for _ in 0..2 {
    expect figures(tab) == ["476", "280"] and turn(tab).starts_with("Red's turn")
    expect edits_to_come(tab) == 10 and not shows_new_duel(tab)
    tab.reload()
  }
}

test "a link's picture that already has a tile is offered on that one" {
  tab = open_for_two()
  click_at(tab, 22, 1)
  tab.visit("/?picture={encode(Exhibit.cat.picture())}")
  expect chosen_tiles(tab) == ["Cat"] and not tab.is_visible("From the link")
  expect warns_of_start(tab)
}

test "the dialog only speaks of the link while it's offering that" {
  set_time_limit(120s)
  tab = open_over_unfinished("/?picture={close_race}")
  tab.click("Shuffle")
  expect chosen_tiles(tab) == ["Random"]
  for button in ["Cancel", "New duel"] { tab.click(button) }
  expect chosen_tiles(tab) == ["Cottage"] and not tab.is_visible("From the link")
  expect warns_of_start(tab)
}

test "a damaged link only says so, even over an unfinished duel" {
  set_time_limit(120s)
  tab = open_over_unfinished("/?picture=0-100-5-abc")
  expect tab.is_visible("That link's picture is damaged, so it wasn't opened.")
  expect figures(tab) == ["207", "262"] and not shows_new_duel(tab)
}

test "a link opens at once if there's no duel, or it has no edit, or it's over" {
  set_time_limit(120s)
  link = wall_link()
  if each(none, some(0), some(10)) is some(edits) {
    earlier = open_for_two()
    click_along_bottom(earlier, edits)
    earlier.close()
  }

  tab = open_tab(link)
  expect figures(tab) == ["476", "280"] and not shows_new_duel(tab)
}

test "a link changes nothing exactly when this tab's duel or the last one played is unfinished" {
  set_time_limit(5m)
  (own, latest) = (each(none, some(0), some(1), some(9), some(10)), each(0, 1, 9, 10))
  tab = open_blank_tab()
  store_own(tab, own.map(edits => home_save(:cat, edits)))
  store_last_played(tab, home_save(:fish, latest))
  tab.visit("/?picture={close_race}")
  if own is some(1..=9) or latest is 1..=9 {
    expect shows_new_duel(tab)
    tab.reload()
    expect edits_made(tab) == (own else latest)
    expect stored_last_played(tab) == home_save(:fish, latest)
  } else {
    expect figures(tab) == ["253", "222"] and not shows_new_duel(tab)
  }
}

test "when a link asks first, the focus begins on the chosen tile, and Shuffle then keeps it" {
  set_time_limit(120s)
  (code, tile) = each(("{close_race}", "From the link"), (encode(Exhibit.fish.picture()), "Fish"))
  tab = open_over_unfinished("/?picture={code}")
  expect chosen_tiles(tab) == [tile] and tab.is_focused(tile)
  tab.press_in("Shuffle", "enter")
  expect chosen_tiles(tab) == ["Random"] and tab.is_focused("Shuffle")
}
