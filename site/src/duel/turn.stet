// Says whose turn it is, and what the edit that they're aiming would do.
import ../rules/grid { Paint }
import ./game
import ./wording { excuse, forecast, order }

pub view Turn(paint: Paint) {
  <section class="turn tile paint-{paint.name}" aria-label="Turn">
    <div role="status">
      <h2>"{paint.title}'s turn"</h2>
      <p>{advice()}</p>
    </div>
    if game.trial is not none and game.aim is some(pixel) {
      <button class="primary" on.click={game.play_aimed()}>{order(game.duel, pixel)}</button>
    }
  </section>
}

fn advice() -> Text {
  pixel =
    game.aim else return "Erase one pixel of ink, or draw one. Aim at any pixel to preview it."
  if game.duel.refusal(pixel) is some(refusal) { return excuse(refusal) }
  forecast(game.trial_fill.score())
}
