// Which screen this tab shows, and which duel is open on the By link screen.
import browser
import json { Json }
import storage
import ./rules/link { DuelId }

pub table Screen | title: Str {
  duel           | "Duel"
  studio         | "Draw"
  by_link        | "By link"
}

// A reload stays on the By link screen, and from any other it goes to Duel.
data Place { is_by_link: Bool = false, link_duel: DuelId? = none }
Place is Json

live place = storage.slot("own_place", Place {}, area: :session, shows_notice: false)

pub var current = if @place.value.is_by_link { Screen.by_link } else { Screen.duel }

// With none, the By link screen shows its list.
pub var link_duel = @place.value.link_duel

pub fn show(screen: Screen) {
  @current = screen
  @place.set(Place { is_by_link: screen == :by_link, link_duel: @link_duel })
}

pub fn show_by_link(id: DuelId?) {
  @link_duel = id
  show_from_top(:by_link)
}

// The row or the button that was pressed may be far down the page.
pub fn show_from_top(screen: Screen) {
  show(screen)
  window.scroll_to(0, 0)
}
