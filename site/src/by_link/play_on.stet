// The button that lets the Inker stand in for a friend who's gone quiet. It takes a copy of the
// duel to the Duel screen, so the friend may still answer.
import widgets/dialog
import ../duel/home
import ../duel/seats { Seats }
import ../rules/link_duel { LinkDuel }
import ../rules/rival { Level }
import ../screens
import ./shelf

pub view PlayOn(kept: LinkDuel) {
  var is_asking = false

  // Unlike a handler, a task stops with its view. So its question goes if the friend answers.
  task ask {
    run while @is_asking

    is_agreed = await dialog.confirm(
      "Play on against the Inker?",
      detail: "That ends your unfinished duel on the Duel screen.",
      accept: "Play on",
      is_destructive: true,
    )
    if is_agreed { begin_unasked(kept) }
    @is_asking = false
  }

  <button on.click={@is_asking = not begin_if_clear(kept)}>"Play on against the Inker"</button>
}

// A duel by link never costs another duel, so this returns false if the player has to be asked.
fn begin_if_clear(kept: LinkDuel) -> Bool {
  claim before home.replace_unasked(_, _) { home.is_clear_for_new_duel() }
  claim result == (home.replace_unasked called)

  _ = home.catch_up()
  if home.new_duel_would_end_unfinished() { return false }
  begin_unasked(kept)
  true
}

fn begin_unasked(kept: LinkDuel) {
  // It begins from just what the player had, and the Inker has the friend's bucket.
  claim before home.replace_unasked(duel, seats) {
    duel == kept.duel
      and seats.computer(kept.side) is none
      and seats.computer(kept.side.other()) == Level.inker
  }

  claim home.replace_unasked called and shelf.save never called

  home.replace_unasked(kept.duel, Seats { rival: :inker, side: kept.side })
  screens.show_from_top(:duel)
}
