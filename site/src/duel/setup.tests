import test_tabs { css, open_blank_tab, open_tab }
import ../rules/code { encode }
import ../rules/gallery { Exhibit }
import ../rules/sketches { close_race }
import ../testing/links { start_by_link }
import ../testing/looking { chosen_tiles, edits_left, figures, warns_of_start }
import ../testing/playing { click_at, decline, go_to, open_for_two, open_over_unfinished }
import ../testing/saves { home_save, store_last_played, store_own, stored_last_played }

with test_tabs

test "a new duel starts afresh on the chosen picture" {
  tab = open_tab("/")
  click_at(tab, 22, 1)
  tab.click("New duel")
  tab.click("Cat")
  tab.click("Start")
  expect figures(tab) == ["321", "287"] and tab.has_text(css(".scoreboard"), "7 ticks late")
  expect edits_left(tab)[0] == "5 edits left"
}

test "canceling keeps the duel that's under way" {
  tab = open_tab("/")
  click_at(tab, 22, 1)
  tab.click("New duel")
  tab.click("Cat")
  decline(tab)
  expect figures(tab) == ["207", "262"] and not tab.is_visible("Start")
}

test "shuffling picks a new random picture, which can then be played again" {
  tab = open_tab("/")
  tab.click("New duel")
  expect not tab.is_visible("Same again")
  tab.click("Shuffle")
  expect chosen_tiles(tab) == ["Random"]
  tab.click("Start")
  opening = figures(tab)
  expect opening != ["180", "262"]
  tab.click("New duel")
  expect chosen_tiles(tab) == ["Same again"]
  tab.click("Start")
  expect figures(tab) == opening
}

test "New duel offers the opponent and the bucket of the duel that's shown" {
  tab = open_tab("/")
  start_by_link(tab, "Cat", "Blue")
  for (screen, due) in [("By link", "Cat By link Blue"), ("Duel", "Cottage Inker Red")] {
    go_to(tab, screen)
    tab.click("New duel")
    expect tab.texts(css("dialog [aria-pressed=true]")).join(" ") == due
    tab.click("Cancel")
  }
}

test "the bucket that's chosen outlasts any change of opponent" {
  tab = open_tab("/")
  for button in ["New duel", "Blue", "Blue", "A friend"] { tab.click(button) }
  expect tab.texts(css("dialog [aria-pressed=true]")).join(" ") == "Cottage A friend"
  for opponent in ["By link", "Master"] {
    tab.click(css("dialog button", text: opponent))
    expect tab.texts(css("dialog [aria-pressed=true]")).join(" ") == "Cottage {opponent} Blue"
  }
}

test "New duel warns of an unfinished duel that's on another screen" {
  tab = open_tab("/")
  click_at(tab, 11, 4)
  go_to(tab, "By link")
  tab.click("New duel")
  expect not warns_of_start(tab)
  tab.click("Inker")
  expect warns_of_start(tab)
}

test "the dialog warns exactly when Start would end an unfinished duel, however it's opened" {
  set_time_limit(5m)

  // This tab's duel is on the Cat. On the Cat, the one played last is an earlier or a later state.
  (own, exhibit, latest, is_at_stake) = each(
    (0, Exhibit.cat, 0, false),
    (1, Exhibit.cat, 1, true),
    (9, Exhibit.fish, 10, true),
    (10, Exhibit.fish, 0, false),
    (0, Exhibit.fish, 1, true),
    (10, Exhibit.fish, 9, true),
    (10, Exhibit.cat, 9, false),
    (0, Exhibit.cat, 1, true),
    (1, Exhibit.cat, 10, false),
  )
  tab = open_blank_tab()
  tab.set_frame_rate(4)
  store_own(tab, home_save(:cat, own))
  tab.visit("/")
  store_last_played(tab, home_save(exhibit, latest), is_heard: each(true, false))
  for (screen, button) in [
    ("Duel", "New duel"),
    ("Draw", "Duel on this drawing"),
    ("By link", "New duel"),
  ] {
    go_to(tab, screen)
    tab.click(button)
    expect warns_of_start(tab) == (is_at_stake and screen != "By link")
    tab.click(css("dialog button", text: "By link"))
    expect not warns_of_start(tab)
    tab.click("Master")
    expect warns_of_start(tab) == is_at_stake
    tab.click("Cancel")
  }
}

test "Start warns first of a duel that was played, unheard, while the dialog was open" {
  tab = open_tab("/")
  tab.click("New duel")
  store_last_played(tab, home_save(:cat, 1), is_heard: false)
  tab.click("Start")
  expect warns_of_start(tab) and stored_last_played(tab) == home_save(:cat, 1)
  tab.click("Start")
  expect figures(open_tab("/")) == ["180", "262"]
}

test "on a small phone, the warning is in view along with Start" {
  set_time_limit(120s)
  (width, height) = each((320, 568), (667, 375))
  tab = open_blank_tab()
  tab.add_touch_screen()
  tab.resize(width, height)
  store_last_played(tab, home_save(:cat, 1))
  tab.visit("/")
  go_to(tab, "By link")
  for button in ["New duel", "Inker"] { tab.click(button) }
  tab.hover("Start")
  warning = tab.bounding_box(css("dialog p", text: "Start ends your unfinished duel."))
  expect warning.y >= tab.bounding_box(css("dialog")).y
}

test "a link's picture that already has a tile is offered on that one" {
  tab = open_for_two()
  click_at(tab, 22, 1)
  tab.visit("/?picture={encode(Exhibit.cat.picture())}")
  expect chosen_tiles(tab) == ["Cat"] and not tab.is_visible("From the link")
  expect warns_of_start(tab)
}

test "the dialog only speaks of the link while it's offering that" {
  set_time_limit(120s)
  tab = open_over_unfinished("/?picture={close_race}")
  tab.click("Shuffle")
  expect chosen_tiles(tab) == ["Random"]
  for button in ["Cancel", "New duel"] { tab.click(button) }
  expect chosen_tiles(tab) == ["Cottage"] and not tab.is_visible("From the link")
  expect warns_of_start(tab)
}

test "when a link asks first, the focus begins on the chosen tile, and Shuffle then keeps it" {
  set_time_limit(120s)
  (code, tile) = each(("{close_race}", "From the link"), (encode(Exhibit.fish.picture()), "Fish"))
  tab = open_over_unfinished("/?picture={code}")
  expect chosen_tiles(tab) == [tile] and tab.is_focused(tile)
  tab.press_in("Shuffle", "enter")
  expect chosen_tiles(tab) == ["Random"] and tab.is_focused("Shuffle")
}
