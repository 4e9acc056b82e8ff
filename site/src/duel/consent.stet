// Asks before the player's edit, or their rematch, replaces another unfinished duel as the one
// played last.
import widgets/dialog
import ../by_link/shelf
import ../rules/duel { Duel }
import ../rules/grid { Pixel }
import ./home
import ./seats { Seats }

// What the player is being asked about going on to.
var proposed: (Duel, Seats)? = none

pub live is_asking = @proposed is not none

pub fn play_or_ask(pixel: Pixel) {
  // Even if this duel was played on from one by link, its edits stay here.
  claim shelf.save never called

  var next = copy home.duel
  if next.play(pixel) { replace_or_ask(next, home.seats) }
}

// This goes on from the duel that the player saw, so it does nothing if that has gained edits.
pub fn replace_or_ask(duel: Duel, seats: Seats) {
  claim before home.replace_unasked(_, _) { home.is_clear_to_save() }

  if home.catch_up() { return }
  if home.saving_would_end_unfinished() {
    @proposed = (duel, seats)
  } else {
    home.replace_unasked(duel, seats)
  }
}

// The question has to close if it's withdrawn. An action would need a `stop` for that, and the
// prover can't follow calls past one, since it may run other code. So this is a task.
task ask {
  run while @is_asking

  is_agreed = await dialog.confirm(
    "Replace your other duel?",
    detail: "The duel that you played last is another one, and it's unfinished. "
      + "A new tab opens the other duel, unless you replace it with this one.",
    accept: "Replace it",
    is_destructive: true,
  )
  (duel, seats) = @proposed.take() else return
  if is_agreed and not home.catch_up() { home.replace_unasked(duel, seats) }
}

// A question is about the duel that it was asked on.
task withdraw {
  restart on home.duel, home.seats

  @proposed = none
}
