// What shows beside the race, and who won it.
import ../rules/doodle { random_doodle }
import ../rules/grid { Paint }
import ../rules/recap { deciding_move }
import ./game
import ./race
import ./wording { hindsight, verdict }

pub view Result() {
  live score = game.fill.score()

  <section class="result tile" aria-label="Result">
    <div role="status">
      if race.is_decided {
        <h2
          class.paint-red={@score.winner() == Paint.red}
          class.paint-blue={@score.winner() == Paint.blue}
        >
          {verdict(@score, game.players)}
        </h2>
        if @score.winner() is some(winner) and deciding_move(game.moves, winner) is some(move) {
          <p>{hindsight(move)}</p>
        }
      } else {
        <h2>"The paints are racing…"</h2>
      }
    </div>
    if race.is_decided {
      <Replay/>
      <Rematch/>
    } else {
      <button on.click={race.finish()}>"Skip to the end"</button>
    }
  </section>
}

view Replay() {
  <div class="replay">
    <button class="small" on.click={race.replay()}>"Pour again"</button>
    <input
      type="range"
      aria-label="Tick"
      min="0"
      max={game.fill.last_tick}
      value={max(race.tick, 0)}
      on.input={race.seek(value)}
    />
    <span class="muted">"Tick {max(race.tick, 0)}"</span>
  </div>
}

view Rematch() {
  <div class="rematch">
    <button on.click={game.begin_or_ask(game.duel.start, game.players.swapped())}>
      if game.players.side() is none { "Rematch" } else { "Swap buckets" }
    </button>
    <button class="primary" on.click={game.begin_or_ask(random_doodle(), game.players)}>
      "New picture"
    </button>
  </div>
}
