// Ways for a page test to play by link.
import test_tabs { BrowserTab, css, open_blank_tab, open_tab, role }
import ../looking { click_at, figures }
import ../rules/duel { replay }
import ../rules/gallery { Exhibit }
import ../rules/grid { Paint, at }
import ../rules/link { DuelId }
import ../rules/link_duel { LinkDuel }
import ./saved { save_of }

pub fn start(tab: BrowserTab, picture: Str, side: Str) {
  for button in ["New duel", picture] { tab.click(button) }
  tab.click(css("dialog button", text: "By link"))
  for button in [side, "Start"] { tab.click(button) }
}

pub fn change_pixel(tab: BrowserTab, column: Int, row: Int) {
  click_at(tab, column, row)
  tab.hover(css("h1"))
}

pub fn go_to(tab: BrowserTab, screen: Str) { tab.click(role(:tab, screen)) }

// The score, and whose turn it is or who has won.
pub fn state(tab: BrowserTab) -> Text {
  "{figures(tab).join(" to ")}, {tab.texts(css(".turn h2, .result h2")).join("")}"
}

pub fn notices(tab: BrowserTab) -> List<Text> {
  tab.texts(css(".toast")).map(text => text.replace(" ×", ""))
}

// The address that the button copies, from its path on.
pub fn copy_for(tab: BrowserTab, side: Str) -> Text {
  tab.click("Copy the link for {side}")
  (_, query) = (tab.copied() else "").cut('?')
  "/?{query else ""}"
}

pub data Opening { a: BrowserTab, b: BrowserTab, first: Text, second: Text }

// A has made the first edit, and B has answered it. A hasn't yet opened the second link.
pub fn play_opening() -> Opening { play_opening_in(open_tab("/", browser: "A")) }

pub fn play_opening_in(a: BrowserTab) -> Opening {
  start(a, "Cottage", "Red")
  change_pixel(a, 11, 4)
  first = copy_for(a, "Blue")
  b = open_tab(first, browser: "B")
  change_pixel(b, 7, 17)
  Opening { a, b, first, second: copy_for(b, "Red") }
}

// The list's rows, each with its status and my bucket.
pub fn rows(tab: BrowserTab) -> List<Text> { tab.texts(css(".duels li .plain")) }

pub fn open_row(tab: BrowserTab, number: Int) {
  tab.click(css(".duels :nth-child({number} of .duel) .plain"))
}

// A duel on the cottage whose edits were made along the bottom row, which leaves Blue 82 ahead.
pub fn kept(id: DuelId, edits: Int, side: Paint) -> LinkDuel {
  pixels = List.filled_by(edits, x => at(2 * x, 27))
  duel = replay(Exhibit.cottage.picture(), pixels) else panic("refused")
  LinkDuel { id, duel, side, stamp: id }
}

pub fn open_list(duels: [LinkDuel]) -> BrowserTab {
  tab = open_blank_tab()
  for duel in duels { tab.store(:local, "link_duel/{duel.id}", save_of(duel)) }

  tab.visit("/")
  go_to(tab, "By link")
  tab
}
