import test_tabs { BrowserTab, css, open_tab, role }
import ../rules/sketches { close_race }
import ../testing/looking { figures, seen_at, sheet, spot }
import ../testing/playing { click_at, open_for_two, point_at }

with test_tabs

test "each player's best leaks are listed, and choosing one aims at it" {
  tab = open_tab("/")
  expect tab.texts(css(".leaks li")) == [
    "A Erase (11, 4): Opens 59 pixels to Red +125",
    "B Draw (18, 21): Shuts Blue out of 71 pixels +72",
    "C Erase (22, 1): Opens 26 pixels to Red +27",
    "D Erase (7, 17): Opens 146 pixels to Blue +147",
    "E Draw (1, 12): Shuts Red out of 28 pixels +29",
    "F Erase (26, 6): Turns the race Blue's way +27",
  ]

  tab.click(css(".leaks button", showing: "Shuts Blue"))
  expect figures(tab) == ["180", "190", "−72"]
  tab.click("Draw (18, 21)")
  expect figures(tab) == ["180", "190"] and not tab.has_text(css(".leaks"), "Shuts Blue out of 71")
}

test "a leak's pixel has a pip, until it's fixed or the leaks are hidden" {
  tab = open_tab("/")

  // The sun's rim only stops Red, and the window is too small to count.
  expect seen_at(tab, 22, 2) == "R" and seen_at(tab, 14, 16) == "#"
  tab.click("Show leaks")
  expect seen_at(tab, 22, 2) == "#" and tab.count(css(".leaks li")) == 0
  tab.click("Show leaks")
  click_at(tab, 21, 2)
  expect seen_at(tab, 22, 2) == "#" and seen_at(tab, 24, 5) == "R"
}

test "aiming at a leak outlines the area that it connects" {
  tab = open_tab("/")
  expect seen_at(tab, 6, 12, down: 0.97) == "b"
  point_at(tab, 7, 8)
  expect seen_at(tab, 6, 12, down: 0.97) == "R"
}

test "a listed leak has a badge on its pixel, in the color of the player whom it helps" {
  tab = open_tab("/")
  expect seen_at(tab, 18, 21, across: 0.2) == "R" and seen_at(tab, 1, 12, across: 0.2) == "B"
  tab.click("Show leaks")
  expect seen_at(tab, 18, 21, across: 0.2) == "b" and seen_at(tab, 1, 12, across: 0.2) == "r"
}

test "a hole for Red that only pays Blue has a blue mark" {
  tab = open_tab("/")

  // (26, 6) has a letter, so this looks to one side of that.
  expect seen_at(tab, 22, 2) == "R" and seen_at(tab, 26, 6, across: 0.2) == "B"
  expect seen_at(tab, 27, 6) == "B"
  point_at(tab, 26, 6)
  expect figures(tab) == ["180", "289", "+27"]
}

test "a leak that would cost Red pixels has a blue mark" {
  tab = open_tab("/")
  for button in ["New duel", "Fish", "Start"] { tab.click(button) }
  expect figures(tab) == ["222", "349"] and seen_at(tab, 18, 8) == "B"
  point_at(tab, 18, 8)
  expect figures(tab) == ["195", "−27", "377", "+28"]
}

// The pip at a place: R, B or - for a gray one, or else a space.
fn pip_at(tab: BrowserTab, column: Int, row: Int, across: F64 = 0.5) -> Text {
  (x, y) = spot(tab, column, row, across: across)
  color = tab.color_at(sheet(), x, y)
  if [color.r, color.g, color.b].all(level => 100 < level < 135) { return "-" }
  seen = seen_at(tab, column, row, across: across)
  if seen is "R" | "B" { seen } else { " " }
}

fn pips_in_row(tab: BrowserTab, row: Int) -> Text {
  List.filled_by(28, i => pip_at(tab, i + 1, row)).join("")
}

test "a leak that neither player gains by has a gray pip, on ink or on either paint" {
  tab = open_tab("/")
  expect pips_in_row(tab, 13) == "B   -------------         --"
  expect pip_at(tab, 17, 21) == "-" and pip_at(tab, 28, 14) == "-"
  expect pip_at(tab, 14, 16) == " "
  tab.visit("/?picture={close_race}")
  expect pip_at(tab, 10, 13) == "-" and seen_at(tab, 10, 13, down: 0.2) == "r"
}

test "a leak for both paints has one pip, in the middle of its pixel" {
  tab = open_tab("/")
  for column in [9, 10] {
    expect [0.35, 0.5, 0.68].map(share => pip_at(tab, column, 17, across: share)) == [" ", "B", " "]
  }

  expect pips_in_row(tab, 23) == "RRRBBBB   BBBBBBBBBBBBBBBBBB"
}

test "the panel and the help say what the three marks mean" {
  tab = open_tab("/")
  legend = "Who'd gain 2 or more: Red Blue Neither"
  expect tab.texts(css(".leaks .legend")) == [legend]
  for shape in ["Red square", "Blue diamond", "Gray dash"] {
    expect tab.is_visible(role(:img, shape))
  }

  tab.click("Show leaks")
  expect tab.count(css(".legend")) == 0
  tab.click("How to play")
  expect tab.texts(css(".help .legend")) == [legend]
}

fn gains(tab: BrowserTab, side: Str) -> List<Text> { tab.texts(css(".leaks li .paint-{side} b")) }

fn choose_first(tab: BrowserTab, side: Str) {
  rows = ".leaks li .paint-{side}"
  tab.click(css(rows, text: tab.texts(css(rows))[0]))
}

test "a side's first row is its best leak, even one that's only a leak for the other paint" {
  tab = open_for_two()
  for (column, row) in [(11, 4), (7, 17), (13, 13)] { click_at(tab, column, row) }
  expect figures(tab) == ["294", "145"]
  expect seen_at(tab, 28, 23) == "B"
  expect gains(tab, "red").first() == "+62" and gains(tab, "blue").first() == "+147"
  choose_first(tab, "blue")
  expect figures(tab) == ["294", "292", "+147"]
}

test "a side has a row if any marked pixel would gain it something" {
  tab = open_tab("/")
  for button in ["New duel", "Sailboat", "A friend", "Start"] { tab.click(button) }
  for (column, row) in [(2, 21), (9, 11)] { click_at(tab, column, row) }
  expect figures(tab) == ["196", "377"] and gains(tab, "blue").first() == "+13"
}

test "a row never speaks for the other side" {
  tab = open_tab("/?picture={close_race}")
  expect figures(tab) == ["253", "222"]
  expect tab.texts(css(".leaks li")).first() == "A Draw (3, 11): Turns the race Red's way +105"
  choose_first(tab, "red")
  expect figures(tab) == ["270", "+17", "134", "−88"]
}

test "the panel says so when no leak would gain anything" {
  tab = open_tab("/")
  for button in ["Draw", "Clear", "New duel", "Your drawing", "Start"] { tab.click(button) }
  expect tab.count(css(".leaks li")) == 0
  expect tab.has_text(css(".leaks"), "No leak would gain 2 or more now.")
}
