import test_tabs { css, open_tab }
import ../testing/links { RefusingCopier, copy_for, start_by_link }
import ../testing/looking { edits_to_come, notices, players, state }
import ../testing/playing { change_pixel, link_to }

with test_tabs

test "a duel that Blue starts is sent with no edit, and opens for Red" {
  a = open_tab("/", browser: "A")
  start_by_link(a, "Cat", "Blue")
  c = open_tab(copy_for(a, "Red"), browser: "C")
  expect state(c) == "321 to 287, Your turn" and players(c)[0] == "Red · You"
  expect edits_to_come(c) == 10
}

test "if copying fails the address is shown, and it opens the duel"
    with Copier = RefusingCopier {} {
  a = open_tab("/", browser: "A")
  start_by_link(a, "Cottage", "Red")
  change_pixel(a, 11, 4)
  expect a.count(css(".uncopied")) == 0
  a.click("Copy the link for Blue")
  expect a.copied() is none and notices(a) == []
  b = open_tab(link_to(a.texts(css(".uncopied code"))[0]), browser: "B")
  expect state(b) == "240 to 197, Your turn"
}
