import test_tabs { css, open_tab }
import ./looking { click_at, figures }

with test_tabs

test "a link opens its picture in another browser, and a reload there keeps the edits" {
  tab = open_tab("/")
  for button in ["Draw", "Clear"] { tab.click(button) }
  click_at(tab, 0, 0)
  balance = tab.texts(css(".balance b"))
  tab.click("Copy a link to this picture")
  expect tab.is_visible("Copied a link to this picture.")
  (_, query) = (tab.copied() else "").cut('?')

  friend = open_tab("/?{query else ""}", browser: "friend")
  expect figures(friend) == balance and not friend.address().contains("picture")
  click_at(friend, 5, 5)
  friend.reload()
  expect friend.name_of(css(".paint-red .pips")) == "4 edits left"
}

test "a damaged link says so, and the page still opens" {
  tab = open_tab("/?picture=0-100-5-abc")
  expect tab.is_visible("That link's picture is damaged, so it wasn't opened.")
  expect figures(tab) == ["180", "262"]
}
