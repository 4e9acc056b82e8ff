import test_tabs { css, open_tab }
import ./testing/links { start_by_link }
import ./testing/looking { balance, figures, shown_screen, state }
import ./testing/playing { change_pixel, go_to, open_for_two }

with test_tabs

test "the Duel screen keeps its duel and its players, and a reload there stays there" {
  set_time_limit(120s)
  tab = open_for_two()
  change_pixel(tab, 22, 1)
  start_by_link(tab, "Cat", "Blue")
  expect state(tab) == "321 to 287, Waiting for Red"
  go_to(tab, "Duel")
  expect state(tab) == "207 to 262, Blue's turn"
  tab.reload()
  expect state(tab) == "207 to 262, Blue's turn" and state(open_tab("/")) == state(tab)
  go_to(tab, "By link")
  expect state(tab) == "321 to 287, Waiting for Red"
}

test "the duel's picture is the Duel screen's, and a reload goes there with the leaks back on" {
  set_time_limit(120s)
  tab = open_tab("/")
  start_by_link(tab, "Cat", "Red")
  tab.click("Show leaks")
  expect tab.count(css(".leaks li")) == 0
  for button in ["Draw", "Start from the duel's picture"] { tab.click(button) }
  expect balance(tab) == "Red 180, Blue 262"
  tab.reload()
  expect shown_screen(tab) == "Duel"
  expect figures(tab) == ["180", "262"]
  expect tab.is_checked("Show leaks") and tab.count(css(".leaks li")) == 6
}
