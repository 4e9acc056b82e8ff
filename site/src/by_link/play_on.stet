// The button that lets the Inker stand in for a friend who's gone quiet. It takes a copy of the
// duel to the Duel screen, so the friend may still answer.
import widgets/dialog
import ../duel/home
import ../duel/seats { Seats }
import ../rules/link_duel { LinkDuel }
import ../rules/rival { Level }
import ../screens
import ./shelf

pub view PlayOn(kept: LinkDuel) {
  var is_asking = false

  // Unlike a handler, a task stops with its view. So its question goes if the friend answers.
  task ask {
    run while @is_asking

    is_agreed = await dialog.confirm(
      "Play on against the Inker?",
      detail: "That ends your unfinished duel on the Duel screen.",
      accept: "Play on",
      is_destructive: true,
    )
    if is_agreed { begin(kept) }
    @is_asking = false
  }

  <button on.click={@is_asking = not begin_unasked(kept)}>"Play on against the Inker"</button>
}

// A duel by link never costs another duel, so this returns false if the player has to be asked.
fn begin_unasked(kept: LinkDuel) -> Bool {
  claim before home.begin(_, _) { home.is_clear_for_new_duel() }
  claim result == (home.begin called)

  _ = home.catch_up()
  if home.new_duel_would_end_unfinished() { return false }
  begin(kept)
  true
}

fn begin(kept: LinkDuel) {
  // It begins from just what the player had, and the Inker has the friend's bucket.
  claim before home.begin(duel, seats) {
    duel == kept.duel
      and seats.computer(kept.side) is none
      and seats.computer(kept.side.other()) == Level.inker
  }

  claim home.begin called and shelf.save never called

  home.begin(kept.duel, Seats { rival: :inker, side: kept.side })
  screens.show_from_top(:duel)
}
