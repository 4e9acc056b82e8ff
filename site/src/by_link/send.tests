import test_tabs { css, open_tab, role }
import ../rules/code { encode }
import ../rules/gallery { Exhibit }
import ../testing/links { Opening, copy_for, play_opening, rows, start_by_link }
import ../testing/looking { edits_to_come, notices, players, state, turn }
import ../testing/playing { change_pixel, go_to, link_to }

with test_tabs

const damaged = "That link's duel is damaged, so it wasn't opened."

test "each link gives the friend their turn, and a reload keeps it" {
  set_time_limit(120s)
  a = open_tab("/", browser: "A")
  start_by_link(a, "Cottage", "Red")
  expect not a.has_text(css("main"), "Copy the link for")
  change_pixel(a, 11, 4)
  b = open_tab(copy_for(a, "Blue"), browser: "B")
  expect notices(a) == ["Copied. Now send it to your friend."]
  expect players(b) == ["Red · Your friend", "Blue · You"]
  expect turn(b) == "Your turn / Your friend erased (11, 4), a swing of 125 to Red."
  expect notices(b) == [] and not b.is_visible(role(:dialog)) and not b.address().contains("duel")
  change_pixel(b, 12, 5)
  expect state(b) == "240 to 197, Your turn"
  change_pixel(b, 7, 17)
  a.visit(copy_for(b, "Red"))
  for _ in 0..2 {
    expect state(a) == "240 to 344, Your turn" and notices(a) == []
    a.reload()
  }
}

test "a duel that Blue starts is sent with no edit, and opens for Red" {
  a = open_tab("/", browser: "A")
  start_by_link(a, "Cat", "Blue")
  c = open_tab(copy_for(a, "Red"), browser: "C")
  expect state(c) == "321 to 287, Your turn" and players(c)[0] == "Red · You"
  expect edits_to_come(c) == 10
}

test "a link that differs names the edit, and leaves the duel as it was" {
  set_time_limit(120s)
  Opening { a, first, second, .. } = play_opening()
  c = open_tab(first, browser: "C")
  change_pixel(c, 26, 6)
  expect state(c) == "240 to 224, Waiting for Red"
  a.visit(second)
  later = open_tab(copy_for(c, "Red"), browser: "A")
  expect notices(later) == ["That link differs from your duel at edit 2."]
  for tab in [later, a] { expect state(tab) == "240 to 344, Your turn" }
}

test "a link adds the edits that I made on another device, and I keep my bucket" {
  set_time_limit(120s)
  Opening { a, second, .. } = play_opening()
  phone = open_tab(second, browser: "A's phone")
  change_pixel(phone, 13, 13)
  a.visit(copy_for(phone, "Blue"))
  expect state(a) == "294 to 145, Waiting for Blue" and notices(a) == []
}

test "a link that's cut short, breaks the rules or has another picture only says so" {
  set_time_limit(120s)
  Opening { a, second, .. } = play_opening()
  saves = a.stored_keys(:local).map(key => a.stored(:local, key))
  for link in [
    "{second[..second.size - 1]}",
    "{second[..second.size - 30]}",
    "/?duel=",
    second.replace("0a030610", "0a030b04"),
    second.replace(encode(Exhibit.cottage.picture()), encode(Exhibit.cat.picture())),
  ] {
    a.visit(link)
    expect notices(a) == [damaged] and state(a) == "240 to 197, Waiting for Blue"
  }

  expect a.stored_keys(:local).map(key => a.stored(:local, key)) == saves
  for cut in [1, 30] {
    c = open_tab("{second[..second.size - cut]}", browser: "C")
    expect notices(c) == [damaged] and state(c) == "180 to 262, Your turn"
    go_to(c, "By link")
    expect rows(c) == [] and c.has_text(css(".duels"), "To begin, press New duel")
  }
}

test "the header's button still copies just the starting picture" {
  tab = open_tab("/")
  start_by_link(tab, "Cat", "Red")
  change_pixel(tab, 1, 28)
  tab.click("Copy a link to this picture")
  expect (tab.copied() else "").ends_with("/?picture={encode(Exhibit.cat.picture())}")
}

type Refusing {}

Refusing is Copier {
  fn write(self, _text: Str) -> Copier.write { :refused }
}

test "if copying fails the address is shown, and it opens the duel" with Copier = Refusing {} {
  a = open_tab("/", browser: "A")
  start_by_link(a, "Cottage", "Red")
  change_pixel(a, 11, 4)
  expect a.count(css(".uncopied")) == 0
  a.click("Copy the link for Blue")
  expect a.copied() is none and notices(a) == []
  b = open_tab(link_to(a.texts(css(".uncopied code"))[0]), browser: "B")
  expect state(b) == "240 to 197, Your turn"
}
