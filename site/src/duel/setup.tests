import test_tabs { BrowserTab, css, open_tab, wait }
import ../by_link/playing { go_to }
import ../looking { click_at, figures, turn }

with test_tabs

test "a new duel starts afresh on the chosen picture" {
  tab = open_tab("/")
  click_at(tab, 21, 0)
  tab.click("New duel")
  tab.click("Cat")
  tab.click("Start")
  expect figures(tab) == ["321", "287"] and tab.has_text(css(".scoreboard"), "7 ticks late")
  expect tab.name_of(css(".paint-red .pips")) == "5 edits left"
}

test "canceling keeps the duel that's under way" {
  tab = open_tab("/")
  click_at(tab, 21, 0)
  tab.click("New duel")
  tab.click("Cat")
  if each(true, false) { tab.click("Cancel") } else { tab.press("escape") }
  expect figures(tab) == ["207", "262"] and not tab.is_visible("Start")
}

test "shuffling picks a new random picture, which can then be played again" {
  tab = open_tab("/")
  tab.click("New duel")
  expect not tab.is_visible("Same again")
  tab.click("Shuffle")
  expect tab.texts(css(".picture[aria-pressed=true]")) == ["Random"]
  tab.click("Start")
  opening = figures(tab)
  expect opening != ["180", "262"]
  tab.click("New duel")
  expect tab.texts(css(".picture[aria-pressed=true]")) == ["Same again"]
  tab.click("Start")
  expect figures(tab) == opening
}

fn warns(tab: BrowserTab) -> Bool { tab.is_visible("Start ends your unfinished duel.") }

test "New duel warns of an unfinished duel that's on another screen" {
  tab = open_tab("/")
  click_at(tab, 10, 3)
  go_to(tab, "By link")
  tab.click("New duel")
  expect not warns(tab)
  tab.click("Inker")
  expect warns(tab)
}
