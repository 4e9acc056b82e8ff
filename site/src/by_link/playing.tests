// Ways for a page test to play by link. Places count from 1 here, as they do on the page.
import test_tabs { BrowserTab, css, role }
import ../looking { click_at, figures }

pub fn start(tab: BrowserTab, picture: Str, side: Str) {
  for button in ["New duel", picture] { tab.click(button) }
  tab.click(css("dialog button", text: "By link"))
  for button in [side, "Start"] { tab.click(button) }
}

pub fn change_pixel(tab: BrowserTab, column: Int, row: Int) {
  click_at(tab, column - 1, row - 1)
  tab.hover(css("h1"))
}

pub fn go_to(tab: BrowserTab, screen: Str) { tab.click(role(:tab, screen)) }

// The score, and whose turn it is or who has won.
pub fn state(tab: BrowserTab) -> Text {
  "{figures(tab).join(" to ")}, {tab.texts(css(".turn h2, .result h2")).join("")}"
}
