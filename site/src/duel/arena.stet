// The board of a duel, which takes edits from a mouse, a finger or the keyboard.
import ../board/board { Board }
import ../board/pointing { moved_by_key, pixel_under }
import ../board/scene { Cursor, Scene }
import ../clicks
import ../rules/grid { Pixel, at, side }
import ./consent
import ./game
import ./race

live scene = Scene {
  picture: game.trial else game.duel.picture,
  wash: if game.duel.is_over() {
    :poured(game.fill, race.clock)
  } else {
    :preview(game.trial_fill, game.fill)
  },
  edits: game.duel.edits,
  marks: game.marks,
  tips: game.tips,
  cursor: game.aim.map(pixel => Cursor {
    pixel,
    paint: if game.trial is none { none } else { game.duel.turn() },
  }),
}

pub view Arena() {
  // The pixel that will be changed if the pointer is let go on it.
  var armed: Pixel? = none

  // A press doesn't outlast the position that it was aimed at.
  task disarm {
    restart on game.duel

    @armed = none
  }

  fn press(event: PointerEvent) {
    pixel = pixel_under(event)
    is_aimed = game.aim == pixel or (can_hover(event) and not game.is_aim_outdated)
    is_meant = game.is_persons_turn and event.button == 0 and is_aimed
    @armed = if is_meant { pixel } else { none }
    game.aim_at(pixel)
  }

  fn release(event: PointerEvent) {
    if @armed is some(pixel) and pixel_under(event) == pixel {
      game.aim_at(pixel)
      game.play_aimed()
    }

    @armed = none
  }

  <Board
    scene={@scene}
    class="sheet"
    role="application"
    aria-label="The drawing. Aim with the arrow keys, and change a pixel with Enter."
    tabindex="0"
    on.pointerdown={press(event)}
    on.mousedown={if clicks.is_stray { @armed = none }}
    on.pointermove={game.aim_at(pixel_under(event))}
    on.pointerup={release(event)}
    // A tap ends in a click on whatever is then under the finger, which would answer the question.
    on.touchend={if consent.is_asking { event.prevent_default() }}
    on.pointercancel={@armed = none}
    on.pointerleave={if can_hover(event) { game.aim_at(none) }}
    on.keydown={use_key(event)}
  />
}

// A finger can't hover, and nor can many pens, so their first touch only aims.
fn can_hover(event: PointerEvent) -> Bool { not event.touch and not event.pen }

fn use_key(event: KeyEvent) {
  from = game.aim else game.duel.edits.last() else at(side / 2, side / 2)
  if moved_by_key(from, event) is some(pixel) {
    game.aim_at(pixel)
  } else if event.key is "Enter" | " " {
    if not event.repeat { game.play_aimed() }
  } else {
    return
  }

  event.prevent_default()
}
