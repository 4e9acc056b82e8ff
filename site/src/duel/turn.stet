// Says whose turn it is, and what the edit that they're aiming would do.
import ../rules/duel { edits_each }
import ../rules/grid { Paint, Pixel }
import ../rules/leaks { Leak }
import ../rules/link_duel { Stage }
import ./game
import ./wording { excuse, forecast, news, order }

pub view Turn(paint: Paint) {
  <section class="turn tile paint-{paint.name}" aria-label="Turn">
    <div role="status">
      <h2>{heading(paint)}</h2>
      <p>{advice()}</p>
    </div>
    if game.is_persons_turn and game.trial is not none and game.aim is some(pixel) {
      <button class="primary" on.click={game.play_aimed()}>{order(game.duel, pixel)}</button>
    }
  </section>
}

fn heading(paint: Paint) -> Text {
  if game.by_link?.stage() == Stage.waiting { return "Waiting for {paint.title}" }
  if not game.is_persons_turn { return "{game.players.name(paint)} is thinking…" }
  whose = if game.players.side() == paint { "Your" } else { "{paint.title}'s" }
  "{whose} {if game.duel.edits_left(paint) == 1 { "last turn" } else { "turn" }}"
}

fn advice() -> Text {
  if game.aim is some(pixel) { return advice_at(pixel) }
  if game.moves.last() is some(move) { return news(move, game.players) }
  if not game.is_persons_turn { return "Red has the first edit, and Blue has the last." }
  "Erase or draw one pixel to give your paint more room. Aim anywhere for a preview. "
    + "After {edits_each} edits each, the buckets pour."
}

fn advice_at(pixel: Pixel) -> Text {
  if game.duel.refusal(pixel) is some(refusal) { return excuse(refusal) }
  outlook = forecast(game.trial_fill.score())
  aimed = game.marks.first_where(mark => mark.pixel == pixel) else return outlook
  if aimed.player is not none or not aimed.leaks.all(leak => is_moot(leak)) { return outlook }
  "{outlook} {aimed.leaks[0].paint.title} is blocked by paint anyway."
}

// The leak changes what its paint could reach alone, but the other paint keeps it out either way.
fn is_moot(leak: Leak) -> Bool {
  leak.area.all(
    pixel => game.fill.owner(pixel) != leak.paint and game.trial_fill.owner(pixel) != leak.paint
  )
}
