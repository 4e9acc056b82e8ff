// How to play, with a small flood of each paint to show the difference between them.
import widgets/dialog
import ./board/legend { Legend }
import ./rules/drops { Bucket }
import ./rules/duel { edits_each }
import ./rules/flood { pour }
import ./rules/grid { Drawing, Paint, at, blank }
import ./rules/leaks { large_area }
import ./rules/shapes { Point, Shape }

pub view Help(on.close) {
  <dialog.Dialog class="help" aria-label="How to play" on.close={on.close()}>
    <h2>"How to play"</h2>
    <div class="paints">
      <figure>
        <Demo paint={:red}/>
        <figcaption>
          <b class="paint-red">"Red"</b> " pours first, but only spreads through edges."
        </figcaption>
      </figure>
      <figure>
        <Demo paint={:blue}/>
        <figcaption>
          <b class="paint-blue">"Blue"</b> " pours later, but slips through corners too."
        </figcaption>
      </figure>
    </div>
    <ol>
      <li>
        "Take turns to erase or draw one pixel, {edits_each} times each. The pale colors show where the paint would go."
      </li>
      <li>"A changed pixel is fixed, along with the eight around it."</li>
      <li>
        "Then both paints race, a pixel a tick. Each stops at ink or the other paint, and Red wins a dead heat. Whoever covers more wins."
      </li>
    </ol>
    <p>
      "A "
      <b>"leak"</b>
      " is a pixel that would change what a bucket can reach by {large_area} pixels or more, besides itself. The other paint may get there first, so its mark shows whose lead the edit would add to."
    </p>
    <Legend/>
    <p>
      "To duel a friend who isn't here, choose "
      <b>"By link"</b>
      " in New duel. After each edit, copy the link and send it, and open the one that comes back. The By link screen keeps all these duels in this browser. A hidden one returns when you open a link to it. If your friend goes quiet, "
      <b>"Play on against the Inker"</b>
      " carries on without them, and they can still answer later."
    </p>
    <p class="muted">
      "On a touch screen, tap once to preview and again to edit. With a keyboard, go to the drawing, aim with the arrows and press Enter."
    </p>
    <footer><button class="primary" on.click={on.close()}>"Got it"</button></footer>
  </dialog.Dialog>
}

const demo_side = 9

fn diamond() -> Drawing {
  var drawing = blank
  for pixel in Shape {
    form: :diamond,
    from: Point { x: 1, y: 1 },
    to: Point { x: 7, y: 7 },
  }.outline() {
    drawing[pixel] = true
  }

  drawing
}

// Pours one paint into the middle of a diamond.
view Demo(paint: Paint) {
  drawing = diamond()
  drops = pour(drawing, [Bucket { paint, pixel: at(4, 4) }])

  <svg class="demo paint-{paint.name}" viewBox="0 0 {demo_side} {demo_side}" aria-hidden="true">
    for y in 0..demo_side {
      for x in 0..demo_side {
        if drops[at(x, y)] is some(drop) {
          <rect
            class="drop"
            x={x}
            y={y}
            width="1"
            height="1"
            style.animation-delay="{(drop.tick + 2) * 300}ms"
          />
        } else if drawing[at(x, y)] {
          <rect class="ink" x={x} y={y} width="1" height="1"/>
        }
      }
    }
  </svg>
}
