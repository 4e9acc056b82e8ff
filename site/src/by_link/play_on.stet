// The button that lets the Inker stand in for a friend who's gone quiet. It takes a copy of the
// duel to the Duel screen, so the friend may still answer.
import ../duel/home
import ../duel/seats { Seats }
import ../rules/link_duel { LinkDuel }
import ../screens

pub view PlayOn(kept: LinkDuel) {
  <button on.click={play_on(kept)}>"Play on against the Inker"</button>
}

fn play_on(kept: LinkDuel) {
  home.begin(kept.duel, Seats { rival: :inker, side: kept.side })
  screens.show_from_top(:duel)
}
