import random
import test_tabs { css, open_blank_tab, open_tab, wait }
import ../rules/gallery { Exhibit }
import ../rules/sketches { close_race }
import ../testing/looking { edits_made, figures, turn }
import ../testing/playing { click_at, open_for_two }
import ../testing/saves { store_last_played }

test "a reload keeps the edits and the players" with test_tabs {
  tab = open_for_two()
  click_at(tab, 22, 1)
  tab.reload()
  wait(3s)
  expect figures(tab) == ["207", "262"] and turn(tab).starts_with("Blue's turn")
}

test "the computer goes on with its turn after a reload" with test_tabs {
  tab = open_tab("/")
  click_at(tab, 22, 1)
  tab.reload()
  wait(3s)
  expect figures(tab) == ["207", "409"]
}

test "a save from an earlier visit opens with its picture, edits and players" with test_tabs {
  tab = open_blank_tab()
  seats = `{"rival": "master", "side": "blue"}`
  store_last_played(tab, "\{\"picture\": \"{close_race}\", \"edits\": [282], \"seats\": {seats}}")
  tab.visit("/")
  expect figures(tab) == ["270", "134"]
    and turn(tab).starts_with("Your turn / The Master drew (3, 11)")
}

test "a save that can't be read gives way to a new duel" with test_tabs {
  tab = open_blank_tab()
  store_last_played(tab, "\{\"picture\": \"nonsense\", \"edits\": [1]}")
  tab.visit("/")
  expect figures(tab) == ["180", "262"]
}

test "a save whose edits break the rules isn't resumed" {
  picture = encode(Exhibit.cat.picture())
  expect SavedDuel { picture, edits: [0, 2] }.resume()?.edits == [0, 2]
  expect SavedDuel { picture, edits: [0, 1] }.resume() is none
}

test "a link that's opened in another tab doesn't cost this one its duel" with test_tabs {
  tab = open_for_two()
  click_at(tab, 22, 1)
  other = open_tab("/?picture={close_race}")
  other.click("Start")
  expect figures(other) == ["253", "222"]
  tab.reload()
  expect figures(tab) == ["207", "262"]
}

test "a tab also keeps a duel that it has resumed and not yet edited" with test_tabs {
  earlier = open_for_two()
  click_at(earlier, 22, 1)
  earlier.close()
  tab = open_tab("/")
  open_tab("/?picture={close_race}").click("Start")
  tab.reload()
  expect figures(tab) == ["207", "262"]
}

test "a reload never takes an edit back, whatever other tabs have done" with test_tabs {
  set_time_limit(5m)
  var rng = random.new(each(0..4))
  first = open_for_two()
  click_at(first, 1, 27)
  tabs = [first, open_tab("/"), open_tab("/")]

  // The tabs keep in step, so each edit goes on from the last, wherever that was made.
  for made in 2..=9 {
    (editor, reloader) = (rng.below(tabs.size), rng.below(tabs.size))
    click_at(tabs[editor], 2 * made - 1, 27)
    tabs[editor].hover(css("h1"))

    tabs[reloader].reload()
    expect edits_made(tabs[reloader]) == made
    expect turn(tabs[reloader]).contains("({2 * made - 1}, 27)")
  }

  expect edits_made(open_tab("/")) == 9
}
