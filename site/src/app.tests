import test_tabs { css, open_tab }
import ./looking { seen_row }

with test_tabs

test "the page opens on the cottage, with a pale preview of the fill" {
  tab = open_tab("/")
  expect seen_row(tab, 14, to: 27) == "rrr#bbbbbbbbbbbbb#bb#bbbbb#"
  expect seen_row(tab, 24) == "....#.......#..............."
}

test "the help shows Red kept inside a diamond that Blue escapes" {
  tab = open_tab("/")
  tab.click("How to play")

  // The diamond has 12 pixels of ink and 13 inside it, on a square of 81.
  expect tab.count(css(".demo.paint-red .drop")) == 13
  expect tab.count(css(".demo.paint-blue .drop")) == 69
  tab.click("Got it")
  expect not tab.is_visible("Got it")
}

test "each screen fits a small phone" {
  tab = open_tab("/")
  tab.resize(340, 700)
  for button in ["Draw", "Duel", "New duel"] {
    tab.click(button)
    expect not tab.overflows_horizontally(css("html, .tile, dialog"))
  }
}

test "random use never breaks the page" {
  set_time_limit(120s)
  open_tab("/").run_random_steps(60)
}
