// What a page test can do, on any screen.
import test_tabs { BrowserTab, css, open_tab, role }
import ../rules/sketches { odd_columns }
import ./looking { sheet, spot }

// Opens a duel on the cottage between two people.
pub fn open_for_two() -> BrowserTab {
  tab = open_tab("/")
  tab.click("New duel")
  tab.click("A friend")
  tab.click("Start")
  tab
}

pub fn go_to(tab: BrowserTab, screen: Str) { tab.click(role(:tab, screen)) }

// Says no to a dialog. The test runs once for each way to do that.
pub fn decline(tab: BrowserTab) {
  if each(true, false) { tab.click("Cancel") } else { tab.press("escape") }
}

// The address as a test opens it, without its site.
pub fn link_to(address: Str) -> Text {
  (_, query) = address.cut('?')
  "/?{query else ""}"
}

pub fn copied_link(tab: BrowserTab) -> Text { link_to(tab.copied() else "") }

pub fn point_at(tab: BrowserTab, column: Int, row: Int) {
  (x, y) = spot(tab, column, row)
  tab.point_at(sheet(), x, y)
}

pub fn click_at(tab: BrowserTab, column: Int, row: Int) {
  point_at(tab, column, row)
  tab.pointer_down()
  tab.pointer_up()
}

// Clicks and then leaves the sheet, so that no aim is left showing.
pub fn change_pixel(tab: BrowserTab, column: Int, row: Int) {
  click_at(tab, column, row)
  tab.hover(css("h1"))
}

// Makes the edits that `along_bottom` has in the odd columns.
pub fn click_along_bottom(tab: BrowserTab, edits: Int) {
  for column in odd_columns(edits) { click_at(tab, column, 28) }
}

pub fn drag(tab: BrowserTab, path: [(Int, Int)]) {
  for i, (column, row) in path {
    point_at(tab, column, row)
    if i == 0 { tab.pointer_down() }
  }

  tab.pointer_up()
  tab.hover(css("h1"))
}

// A wall along the eleventh row of a blank sheet, which gives Red 476 and Blue 280.
pub fn draw_wall(tab: BrowserTab) {
  for button in ["Draw", "Clear"] { tab.click(button) }
  drag(tab, [(1, 11), (28, 11)])
}

pub fn touch_at(tab: BrowserTab, column: Int, row: Int) {
  (x, y) = spot(tab, column, row)
  tab.finger_down(sheet(), x, y)
}

pub fn tap_at(tab: BrowserTab, column: Int, row: Int) {
  touch_at(tab, column, row)
  tab.finger_up()
}

// Makes one edit on the cottage, and then opens the link in that tab, or in a new one without it.
pub fn open_over_unfinished(link: Str) -> BrowserTab {
  tab = open_for_two()
  click_at(tab, 22, 1)
  if each(true, false) {
    tab.visit(link)
    return tab
  }

  tab.close()
  open_tab(link)
}
