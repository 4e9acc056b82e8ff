import test_tabs { open_tab }
import ./looking { seen_row }

with test_tabs

test "the page opens on the cottage, with a pale preview of the fill" {
  tab = open_tab("/")
  expect seen_row(tab, 14, to: 27) == "rrr#bbbbbbbbbbbbb#bb#bbbbb#"
  expect seen_row(tab, 24) == "....#.......#..............."
}
