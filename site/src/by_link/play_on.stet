// The button that lets the Inker stand in for a friend who's gone quiet. It takes a copy of the
// duel to the Duel screen, so the friend may still answer.
import widgets/dialog
import ../duel/home
import ../duel/seats { Seats }
import ../rules/link_duel { LinkDuel }
import ../screens

pub view PlayOn(kept: LinkDuel) {
  var is_pressed = false

  // Unlike a handler, a task stops with its view. So its question goes if the friend answers.
  task follow_press {
    run while @is_pressed

    await play_on(kept)
    @is_pressed = false
  }

  <button on.click={@is_pressed = true}>"Play on against the Inker"</button>
}

fn play_on(kept: LinkDuel) {
  // A duel by link never costs another duel, unless its player agrees.
  if home.has_unfinished() {
    is_agreed = await dialog.confirm(
      "Play on against the Inker?",
      detail: "That ends your unfinished duel on the Duel screen.",
      accept: "Play on",
      is_destructive: true,
    )
    if not is_agreed { return }
  }

  home.begin(kept.duel, Seats { rival: :inker, side: kept.side })
  screens.show_from_top(:duel)
}
