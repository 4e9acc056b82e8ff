import test_tabs { open_blank_tab }
import ../rules/gallery { Exhibit }
import ../rules/sketches { close_race }
import ../testing/looking { figures, turn }
import ../testing/saves { store_last_played }

test "a save from an earlier visit opens with its picture, edits and players" with test_tabs {
  tab = open_blank_tab()
  seats = `{"rival": "master", "side": "blue"}`
  store_last_played(tab, "\{\"picture\": \"{close_race}\", \"edits\": [282], \"seats\": {seats}}")
  tab.visit("/")
  expect figures(tab) == ["270", "134"]
    and turn(tab).starts_with("Your turn / The Master drew (3, 11)")
}

test "a save that can't be read gives way to a new duel" with test_tabs {
  tab = open_blank_tab()
  store_last_played(tab, "\{\"picture\": \"nonsense\", \"edits\": [1]}")
  tab.visit("/")
  expect figures(tab) == ["180", "262"]
}

test "a save whose edits break the rules isn't resumed" {
  picture = encode(Exhibit.cat.picture())
  expect SavedDuel { picture, edits: [0, 2] }.resume()?.edits == [0, 2]
  expect SavedDuel { picture, edits: [0, 1] }.resume() is none
}
