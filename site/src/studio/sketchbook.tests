// Undo and Redo, over reloads and between tabs.
import test_tabs { BrowserTab, open_tab }
import ../looking { balance, draw_wall }

with test_tabs

const wall = "Red 476, Blue 280"
const cleared = "Red 490, Blue 294"

fn open_wall() -> BrowserTab {
  tab = open_tab("/")
  draw_wall(tab)
  tab
}

fn open_studio() -> BrowserTab {
  tab = open_tab("/")
  tab.click("Draw")
  tab
}

fn reload(tab: BrowserTab) {
  tab.reload()
  tab.click("Draw")
}

test "Clear can be undone after a reload, and redone after another" {
  tab = open_wall()
  tab.click("Clear")
  expect balance(tab) == cleared
  reload(tab)
  tab.click("Undo")
  expect balance(tab) == wall
  reload(tab)
  tab.click("Redo")
  expect balance(tab) == cleared
}

test "a tab that's opened later can undo taking up the duel's picture" {
  earlier = open_wall()
  earlier.click("Start from the duel's picture")
  expect balance(earlier) == "Red 180, Blue 262"
  earlier.close()
  tab = open_studio()
  tab.click("Undo")
  expect balance(tab) == wall and tab.is_visible("Blue pours 10 ticks late")
}
