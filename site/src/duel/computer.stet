// Plays the computer's turns on the Duel screen, even while another screen is shown.
import widgets/dialog
import ../by_link/shelf
import ../rules/grid { Pixel }
import ../rules/rival { Thought }
import ./home

// The computer aims for a moment before it edits, so that a person can see what it's about to do.
task take_turn {
  restart on home.duel, home.seats

  level = home.computer else return

  // Storage has no lock, so if two tabs answered one edit together, each could keep its own answer.
  if home.is_following { await sleep(1s) }
  await sleep(400ms)
  var thought = Thought(home.duel, level, Random.below(1000))
  while not thought.is_done() {
    await sleep(1ms)
    thought.go_on()
  }

  pixel = thought.choice() else return
  home.show_computers_aim(pixel)
  await sleep(900ms)
  play(pixel)
}

// A computer can't ask, so it leaves another unfinished duel as the one played last.
fn play(pixel: Pixel) {
  claim shelf.save never called and dialog.confirm never called
  claim before home.replace_unasked(_, _) { home.is_clear_to_save() }

  var next = copy home.duel
  if home.catch_up() or not next.play(pixel) { return }
  if home.saving_would_end_unfinished() {
    home.replace_in_this_tab(next, home.seats)
  } else {
    home.replace_unasked(next, home.seats)
  }
}
