import test_tabs { BrowserTab, css, open_tab, role }
import ../looking { click_at, figures, open_for_two, point_at, seen_at, sheet, spot }
import ../rules/sketches { close_race }

with test_tabs

test "each player's best leaks are listed, and choosing one aims at it" {
  tab = open_tab("/")
  expect tab.texts(css(".leaks li")) == [
    "A Erase (11, 4): Opens 59 pixels to Red +125",
    "B Draw (18, 21): Shuts Blue out of 71 pixels +72",
    "C Erase (22, 1): Opens 26 pixels to Red +27",
    "D Erase (7, 17): Opens 146 pixels to Blue +147",
    "E Draw (1, 12): Shuts Red out of 28 pixels +29",
    "F Erase (26, 6): Turns the race Blue's way +27",
  ]

  tab.click(css(".leaks button", showing: "Shuts Blue"))
  expect figures(tab) == ["180", "190", "−72"]
  tab.click("Draw (18, 21)")
  expect figures(tab) == ["180", "190"] and not tab.has_text(css(".leaks"), "Shuts Blue out of 71")
}

test "a leak's pixel has a pip, until it's fixed or the leaks are hidden" {
  tab = open_tab("/")

  // The sun's rim only stops Red, and the window is too small to count.
  expect seen_at(tab, 21.5, 1.5) == "R" and seen_at(tab, 13.5, 15.5) == "#"
  tab.click("Show leaks")
  expect seen_at(tab, 21.5, 1.5) == "#" and tab.count(css(".leaks li")) == 0
  tab.click("Show leaks")
  click_at(tab, 20, 1)
  expect seen_at(tab, 21.5, 1.5) == "#" and seen_at(tab, 23.5, 4.5) == "R"
}

test "aiming at a leak outlines the area that it connects" {
  tab = open_tab("/")
  expect seen_at(tab, 5.5, 11.97) == "b"
  point_at(tab, 6, 7)
  expect seen_at(tab, 5.5, 11.97) == "R"
}

test "a listed leak has a badge on its pixel, in the color of the player whom it helps" {
  tab = open_tab("/")
  expect seen_at(tab, 17.2, 20.5) == "R" and seen_at(tab, 0.2, 11.5) == "B"
  tab.click("Show leaks")
  expect seen_at(tab, 17.2, 20.5) == "b" and seen_at(tab, 0.2, 11.5) == "r"
}

test "a hole for Red that only pays Blue has a blue mark" {
  tab = open_tab("/")

  // (26, 6) has a letter, so this looks to one side of that.
  expect seen_at(tab, 21.5, 1.5) == "R" and seen_at(tab, 25.2, 5.5) == "B"
  expect seen_at(tab, 26.5, 5.5) == "B"
  point_at(tab, 25, 5)
  expect figures(tab) == ["180", "289", "+27"]
}

test "a leak that would cost Red pixels has a blue mark" {
  tab = open_tab("/")
  for button in ["New duel", "Fish", "Start"] { tab.click(button) }
  expect figures(tab) == ["222", "349"] and seen_at(tab, 17.5, 7.5) == "B"
  point_at(tab, 17, 7)
  expect figures(tab) == ["195", "−27", "377", "+28"]
}

// The pip at a place: R, B or - for a gray one, or else a space.
fn pip_at(tab: BrowserTab, x: F64, y: F64) -> Text {
  (across, down) = spot(tab, x, y)
  color = tab.color_at(sheet(), across, down)
  if [color.r, color.g, color.b].all(level => 100 < level < 135) { return "-" }
  seen = seen_at(tab, x, y)
  if seen is "R" | "B" { seen } else { " " }
}

fn pips_in_row(tab: BrowserTab, y: Int) -> Text {
  List.filled_by(28, x => pip_at(tab, F64(x) + 0.5, F64(y) + 0.5)).join("")
}

test "a leak that neither player gains by has a gray pip, on ink or on either paint" {
  tab = open_tab("/")
  expect pips_in_row(tab, 12) == "B   -------------         --"
  expect pip_at(tab, 16.5, 20.5) == "-" and pip_at(tab, 27.5, 13.5) == "-"
  expect pip_at(tab, 13.5, 15.5) == " "
  tab.visit("/?picture={close_race}")
  expect pip_at(tab, 9.5, 12.5) == "-" and seen_at(tab, 9.5, 12.2) == "r"
}

test "a leak for both paints has one pip, in the middle of its pixel" {
  tab = open_tab("/")
  expect [9.35, 9.5, 9.68].map(x => pip_at(tab, x, 16.5)) == [" ", "B", " "]
  expect [8.35, 8.5, 8.68].map(x => pip_at(tab, x, 16.5)) == [" ", "B", " "]
  expect pips_in_row(tab, 22) == "RRRBBBB   BBBBBBBBBBBBBBBBBB"
}

test "the panel and the help say what the three marks mean" {
  tab = open_tab("/")
  legend = "Who'd gain 2 or more: Red Blue Neither"
  expect tab.texts(css(".leaks .legend")) == [legend]
  for shape in ["Red square", "Blue diamond", "Gray dash"] {
    expect tab.is_visible(role(:img, shape))
  }

  tab.click("Show leaks")
  expect tab.count(css(".legend")) == 0
  tab.click("How to play")
  expect tab.texts(css(".help .legend")) == [legend]
}

fn gains(tab: BrowserTab, side: Str) -> List<Text> { tab.texts(css(".leaks li .paint-{side} b")) }

fn choose_first(tab: BrowserTab, side: Str) {
  rows = ".leaks li .paint-{side}"
  tab.click(css(rows, text: tab.texts(css(rows))[0]))
}

test "a side's first row is its best leak, even one that's only a leak for the other paint" {
  tab = open_for_two()
  for (x, y) in [(10, 3), (6, 16), (12, 12)] { click_at(tab, x, y) }
  expect figures(tab) == ["294", "145"]
  expect seen_at(tab, 27.5, 22.5) == "B"
  expect gains(tab, "red").first() == "+62" and gains(tab, "blue").first() == "+147"
  choose_first(tab, "blue")
  expect figures(tab) == ["294", "292", "+147"]
}

test "a side has a row if any marked pixel would gain it something" {
  tab = open_tab("/")
  for button in ["New duel", "Sailboat", "A friend", "Start"] { tab.click(button) }
  for (x, y) in [(1, 20), (8, 10)] { click_at(tab, x, y) }
  expect figures(tab) == ["196", "377"] and gains(tab, "blue").first() == "+13"
}

test "a row never speaks for the other side" {
  tab = open_tab("/?picture={close_race}")
  expect figures(tab) == ["253", "222"]
  expect tab.texts(css(".leaks li")).first() == "A Draw (3, 11): Turns the race Red's way +105"
  choose_first(tab, "red")
  expect figures(tab) == ["270", "+17", "134", "−88"]
}

test "the panel says so when no leak would gain anything" {
  tab = open_tab("/")
  for button in ["Draw", "Clear", "New duel", "Your drawing", "Start"] { tab.click(button) }
  expect tab.count(css(".leaks li")) == 0
  expect tab.has_text(css(".leaks"), "No leak would gain 2 or more now.")
}
