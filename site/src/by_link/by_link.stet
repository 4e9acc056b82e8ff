// The screen for duels by link.
import ../duel/game
import ../duel/screen { DuelScreen }

pub view ByLink() {
  if game.by_link is some(shown) {
    <DuelScreen key={shown.id}/>
  } else {
    <p>"To begin, press New duel and choose “By link”."</p>
  }
}
