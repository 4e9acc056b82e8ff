// The board on which a picture is drawn, by a pointer or the keyboard.
import ../board/board { Board }
import ../board/pointing { moved_by_key, pixel_under, point_under }
import ../board/scene { Cursor, Scene }
import ../clicks
import ../rules/grid { Pixel, at, column, row, side }
import ../rules/shapes { Point }
import ./sketchbook

live preview = Scene.preview(sketchbook.picture)

pub view Easel() {
  var cursor: Pixel? = none

  // The pointer that's drawing. Any other, such as a resting palm, is ignored.
  var pointer: Int? = none

  // The keyboard keeps the cursor during its stroke, or its next arrow would draw to the pointer.
  fn point_to(pixel: Pixel?) {
    if @pointer is not none or not sketchbook.is_drawing { @cursor = pixel }
  }

  fn press(event: PointerEvent) {
    if event.button != 0 or @pointer is not none { return }
    @pointer = event.id
    point_to(pixel_under(event))
    sketchbook.begin_stroke(point_under(event))
  }

  fn follow(event: PointerEvent) {
    point_to(pixel_under(event))
    if @pointer == event.id { sketchbook.extend_stroke(point_under(event)) }
  }

  fn release(event: PointerEvent, is_kept: Bool) {
    if @pointer != event.id { return }
    @pointer = none
    if is_kept { sketchbook.end_stroke() } else { sketchbook.cancel_stroke() }
  }

  // Enter puts the tool down, and lifts it again.
  fn use_key(event: KeyEvent) {
    here = @cursor else at(side / 2, side / 2)
    if moved_by_key(here, event) is some(pixel) {
      @cursor = pixel
      sketchbook.extend_stroke(point_of(pixel))
    } else if event.key is "Enter" | " " {
      if event.repeat { return event.prevent_default() }
      @cursor = here
      if sketchbook.is_drawing {
        sketchbook.end_stroke()
      } else {
        sketchbook.begin_stroke(point_of(here))
      }
    } else if event.key == "Escape" {
      sketchbook.cancel_stroke()
    } else {
      return
    }

    event.prevent_default()
  }

  <Board
    scene={Scene {
      ..@preview,
      cursor: @cursor.map(pixel => Cursor { pixel, paint: sketchbook.draft.bucket_at(pixel) }),
    }}
    class="sheet"
    role="application"
    aria-label="Your drawing. Move with the arrow keys, and start or end a stroke with Enter."
    tabindex="0"
    on.pointerdown={press(event)}
    on.mousedown={if clicks.is_stray { sketchbook.cancel_stroke() }}
    on.pointermove={follow(event)}
    on.pointerup={release(event, true)}
    on.pointercancel={release(event, false)}
    on.pointerleave={point_to(none)}
    on.keydown={use_key(event)}
    on.blur={sketchbook.end_stroke()}
  />
}

fn point_of(pixel: Pixel) -> Point { Point { x: column(pixel), y: row(pixel) } }
