import test_tabs { open_tab }
import ../testing/links { open_list, open_row, rows, start_by_link }
import ../testing/looking { sheet, state }
import ../testing/playing { go_to }
import ../testing/saves { cottage_by_link, stored_last_played }

with test_tabs

test "an aim isn't carried from one screen's duel to the other's" {
  tab = open_tab("/")
  start_by_link(tab, "Cottage", "Red")
  tab.press_in(sheet(), "left")
  expect tab.is_visible("Draw (14, 15)")
  go_to(tab, "Duel")
  expect not tab.is_visible("Draw (14, 15)")
}

test "Swap buckets and New picture each start another duel by link" {
  set_time_limit(120s)
  tab = open_list([cottage_by_link(1, 10, :blue)])
  open_row(tab, 1)
  for button in ["Skip to the end", "Swap buckets"] { tab.click(button) }
  expect state(tab) == "180 to 262, Your turn"
  tab.click("All duels")
  open_row(tab, 2)
  tab.click("New picture")
  expect state(tab).ends_with("Waiting for Red") and not state(tab).starts_with("180 to 262")
  tab.click("All duels")
  expect rows(tab)
    == ["Your turn You're Red", "Waiting You're Blue", "You win by 82 pixels You're Blue"]
  expect stored_last_played(tab) is none
}
