// Each player's best leaks. Choosing one aims at it.
import ../board/legend { Legend }
import ../board/scene { letter }
import ../rules/survey { least_gain }
import ../rules/tips { Tip }
import ./game
import ./wording { consequence, order, signed }

pub view LeakList() {
  <section class="leaks tile" aria-label="Leaks">
    <header>
      <h2>"Leaks"</h2>
      <label>
        "Show"
        <input
          type="checkbox"
          role="switch"
          aria-label="Show leaks"
          checked={game.shows_leaks}
          on.change={game.show_leaks(checked)}
        />
      </label>
    </header>
    if game.shows_leaks {
      <p class="muted">"Marks show the single pixels that connect large areas."</p>
      <Legend/>
    }
    <p class="muted">
      if not game.shows_leaks {
        "You're finding them by eye."
      } else if game.tips.is_empty() {
        "No leak would gain {least_gain} or more now. Look for a shortcut that wins a race."
      } else {
        "These would add most to each side's lead."
      }
    </p>
    <ul>
      for position, tip in game.tips key position {
        <li><TipRow tip={tip} label={letter(position)}/></li>
      }
    </ul>
  </section>
}

view TipRow(tip: Tip, label: Str) {
  <button
    class="plain paint-{tip.player.name}"
    aria-pressed={game.aim == tip.leak.pixel}
    on.click={game.aim_at(tip.leak.pixel)}
  >
    <i>"{label} "</i>
    <span>
      <span class="sr-only">"{order(game.duel, tip.leak.pixel)}: "</span>
      "{consequence(game.duel, tip)} "
    </span>
    <b>{signed(tip.gain)}</b>
  </button>
}
