// The screen for duels by link, which shows one of them or lists them all.
import ../board/board { Board }
import ../board/scene { Scene }
import ../duel/game
import ../duel/screen { DuelScreen }
import ../duel/wording { verdict }
import ../rules/fill { Fill }
import ../rules/link_duel { LinkDuel, listed }
import ../screens
import ./shelf

pub view ByLink() {
  if game.by_link is some(shown) { <DuelScreen key={shown.id}/> } else { <DuelList/> }
}

view DuelList() {
  live rows = listed(shelf.all.values())

  <section class="duels" aria-label="Duels by link" tabindex="-1">
    if @rows.is_empty() {
      <div class="tile">
        <h2>"Duel a friend who isn't here"</h2>
        <p>
          "To begin, press New duel and choose “By link”. Or open a link that a friend has sent you."
        </p>
      </div>
    } else {
      <ul>
        for kept in @rows row_height 118 { <li class="duel"><Row kept={kept}/></li> }
      </ul>
    }
  </section>
}

view Row(kept: LinkDuel) {
  <div class="tile paint-{kept.side.name}" class.to-play={kept.stage() == :your_turn}>
    <button class="plain" on.click={screens.show_by_link(kept.id)}>
      <Board scene={Scene.preview(kept.duel.picture)} class="thumbnail" aria-hidden="true"/>
      <strong>"{status(kept)} "</strong>
      <span>"You're " <b>{kept.side.title}</b></span>
    </button>
    <button class="small" on.click={shelf.hide(kept.id)}>"Hide"</button>
  </div>
}

fn status(kept: LinkDuel) -> Text {
  match kept.stage() {
    :your_turn => "Your turn"
    :waiting => "Waiting"
    :over => verdict(Fill.of(kept.duel.picture).score(), :by_link(kept.side))
  }
}
