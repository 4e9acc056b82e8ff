import test_tabs { css, open_blank_tab, open_tab, wait }
import ../looking { click_at, figures, open_for_two, turn }
import ../rules/gallery { Exhibit }
import ../rules/sketches { close_race }

test "a reload keeps the edits and the players" with test_tabs {
  tab = open_for_two()
  click_at(tab, 21, 0)
  tab.reload()
  wait(3s)
  expect figures(tab) == ["207", "262"] and turn(tab).starts_with("Blue's turn")
}

test "the computer goes on with its turn after a reload" with test_tabs {
  tab = open_tab("/")
  click_at(tab, 21, 0)
  tab.reload()
  wait(3s)
  expect figures(tab) == ["207", "409"]
}

test "a save from an earlier visit opens with its picture, edits and players" with test_tabs {
  tab = open_blank_tab()
  seats = `{"rival": "master", "side": "blue"}`
  tab.store(
    :local,
    "duel",
    "\{\"picture\": \"{close_race}\", \"edits\": [282], \"seats\": {seats}}",
  )
  tab.visit("/")
  expect figures(tab) == ["270", "134"]
    and turn(tab).starts_with("Your turn / The Master drew (3, 11)")
}

test "a save that can't be read gives way to a new duel" with test_tabs {
  tab = open_blank_tab()
  tab.store(:local, "duel", "\{\"picture\": \"nonsense\", \"edits\": [1]}")
  tab.visit("/")
  expect figures(tab) == ["180", "262"]
}

test "a save whose edits break the rules isn't resumed" {
  picture = encode(Exhibit.cat.picture())
  expect SavedDuel { picture, edits: [0, 2] }.resume()?.edits == [0, 2]
  expect SavedDuel { picture, edits: [0, 1] }.resume() is none
}

test "a link that's opened in another tab doesn't cost this one its duel" with test_tabs {
  tab = open_for_two()
  click_at(tab, 21, 0)
  expect figures(open_tab("/?picture={close_race}")) == ["253", "222"]
  tab.reload()
  expect figures(tab) == ["207", "262"]
}
