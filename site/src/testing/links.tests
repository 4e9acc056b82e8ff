// Ways for a page test to copy links, and to play duels by link.
import test_tabs { BrowserTab, css, open_blank_tab, open_tab }
import ../copier { Copier }
import ../rules/link { DuelId }
import ../rules/link_duel { LinkDuel }
import ./playing { change_pixel, copied_link, go_to }
import ./saves { cottage_by_link, store_link_duel }

pub fn start_by_link(tab: BrowserTab, picture: Str, side: Str) {
  for button in ["New duel", picture] { tab.click(button) }
  tab.click(css("dialog button", text: "By link"))
  for button in [side, "Start"] { tab.click(button) }
}

pub fn copy_for(tab: BrowserTab, side: Str) -> Text {
  tab.click("Copy the link for {side}")
  copied_link(tab)
}

pub data Opening { a: BrowserTab, b: BrowserTab, first: Text, second: Text }

// A has made the first edit, and B has answered it. A hasn't yet opened the second link.
pub fn play_opening() -> Opening { play_opening_in(open_tab("/", browser: "A")) }

pub fn play_opening_in(a: BrowserTab) -> Opening {
  start_by_link(a, "Cottage", "Red")
  change_pixel(a, 11, 4)
  first = copy_for(a, "Blue")
  b = open_tab(first, browser: "B")
  change_pixel(b, 7, 17)
  Opening { a, b, first, second: copy_for(b, "Red") }
}

// The link to `cottage_by_link` with this many edits. A link doesn't hold a side.
pub fn cottage_link(id: DuelId, edits: Int) -> Text {
  "/?duel={cottage_by_link(id, edits, :red).link().code()}"
}

// The list's rows, each with its status and my bucket.
pub fn rows(tab: BrowserTab) -> List<Text> { tab.texts(css(".duels li .plain")) }

pub fn open_row(tab: BrowserTab, number: Int) {
  tab.click(css(".duels :nth-child({number} of .duel) .plain"))
}

pub fn open_list(duels: [LinkDuel]) -> BrowserTab {
  tab = open_blank_tab()
  for duel in duels { store_link_duel(tab, duel) }
  tab.visit("/")
  go_to(tab, "By link")
  tab
}

pub data RefusingCopier {}

pub RefusingCopier is Copier {
  fn write(self, _text: Str) -> Copier.write { :refused }
}
