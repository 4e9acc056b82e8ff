// The edits so far, with what each one did for its player's lead.
import ./game
import ./wording { place, signed }

pub view History() {
  <ol class="history tile" aria-label="Edits">
    for move in game.moves key move.number {
      <li class="paint-{move.player.name}">
        <i>"{move.number} "</i>
        <span>"{if move.is_erasure { "Erased" } else { "Drew" }} {place(move.pixel)} "</span>
        <b>{signed(move.gain)}</b>
      </li>
    }
  </ol>
}
