// The Duel screen's duel, when another tab has played.
import test_tabs { BrowserTab, css, open_blank_tab, open_tab, wait }
import ../by_link/playing { change_pixel, start, state }
import ../looking { click_at, open_for_two, save_of, turn }
import ../rules/rival { Level }

with test_tabs

fn is_asking(tab: BrowserTab) -> Bool {
  tab.count(css("dialog"), showing: "A new tab opens the other duel") == 1
}

fn decline(tab: BrowserTab) {
  if each(true, false) { tab.click("Cancel") } else { tab.press("escape") }
}

// Plays on from a duel by link on the Cat in a tab of its own, and closes that.
fn play_cat_elsewhere() {
  other = open_tab("/")
  start(other, "Cat", "Blue")
  other.click("Play on against the Inker")
  wait(3s)
  expect state(other) == "341 to 266, Your turn"
  other.close()
}

test "a tab takes up the edits that another has added to its duel" {
  set_time_limit(120s)
  tab = open_for_two()
  change_pixel(tab, 11, 4)
  other = open_tab("/")
  change_pixel(other, 7, 17)
  change_pixel(other, 13, 13)
  other.close()
  expect state(tab) == "294 to 145, Blue's turn"
  change_pixel(tab, 26, 6)
  for later in [tab, open_tab("/")] { expect state(later) == "294 to 172, Red's turn" }
}

test "an edit asks before it replaces another unfinished duel, and declining changes nothing" {
  set_time_limit(120s)
  tab = open_tab("/")
  play_cat_elsewhere()
  click_at(tab, 21, 0)
  expect is_asking(tab)
  decline(tab)
  wait(3s)
  expect state(tab) == "180 to 262, Your turn" and tab.count(css(".pips .spent")) == 0
  expect state(open_tab("/")) == "341 to 266, Your turn"
  click_at(tab, 21, 0)
  expect is_asking(tab)
}

test "agreeing makes the edit, and the next one doesn't ask" {
  set_time_limit(120s)
  tab = open_tab("/")
  play_cat_elsewhere()
  click_at(tab, 21, 0)
  tab.click("Replace it")
  wait(3s)
  expect state(tab) == "207 to 409, Your turn" and turn(tab).contains("The Inker erased (7, 17)")
  click_at(tab, 0, 27)
  expect not is_asking(tab) and open_tab("/").count(css(".pips .spent")) == 3
}

test "the buttons after a duel ask in the same way" {
  set_time_limit(120s)
  (button, rival) =
    each(("Swap buckets", some(Level.inker)), ("Rematch", none), ("New picture", some(Level.inker)))
  finished = save_of(:cottage, 10, seats: Seats { rival })
  tab = open_blank_tab()
  tab.store(:session, "own_duel", finished)
  tab.store(:local, "duel", save_of(:cat, 1))
  tab.visit("/")
  for step in ["Skip to the end", button] { tab.click(step) }
  expect is_asking(tab)
  tab.click("Cancel")
  expect tab.stored(:session, "own_duel") == finished
  expect tab.stored(:local, "duel") == save_of(:cat, 1)
  for step in [button, "Replace it"] { tab.click(step) }
  for later in [tab, open_tab("/")] { expect later.count(css(".pips .spent")) == 0 }
}
