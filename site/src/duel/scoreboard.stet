// How much of the picture each paint has, and how many edits each player has left.
import ../rules/duel { edits_each }
import ../rules/fill { Score }
import ../rules/grid { Paint, pixel_count }
import ./game
import ./race
import ./wording { signed }

live score = if game.duel.is_over() {
  game.fill.score_at(race.tick)
} else {
  game.trial_fill.score()
}

pub view Scoreboard() {
  <section class="scoreboard tile" aria-label="Score">
    for paint in Paint.all { <Player paint={paint}/> }
    <div class="tug" aria-hidden="true">
      for paint in Paint.all {
        <span class="paint-{paint.name}" style.width="{percent(@score, paint)}%"></span>
      }
    </div>
  </section>
}

fn percent(score: Score, paint: Paint) -> F64 { 100.0 * F64(score.of(paint)) / F64(pixel_count) }

view Player(paint: Paint) {
  live change = Int(game.trial_fill.score().of(paint)) - game.fill.score().of(paint)
  live edits_left = game.duel.edits_left(paint)

  <div class="player paint-{paint.name}" class.to-play={game.duel.turn() == paint}>
    <h2>
      {paint.title}
      if game.players.side() is not none { <span>" · {game.players.name(paint)}"</span> }
    </h2>
    <p class="figures">
      <strong>"{@score.of(paint)}"</strong>
      if @change != 0 { <span class="change">{signed(@change)}</span> }
    </p>
    <p class="habit">
      match paint {
        :red => "Edges only, pours first"
        :blue => "Corners too, {game.duel.picture.delay.with_noun("tick", "ticks")} late"
      }
    </p>
    <div class="pips" role="img" aria-label="{@edits_left.with_noun("edit", "edits")} left">
      for pip in 0..edits_each { <i class.spent={pip >= @edits_left}></i> }
    </div>
  </div>
}
