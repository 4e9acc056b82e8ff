// The screen for drawing a picture of one's own.
import icons { Icon }
import widgets/shortcuts
import ../duel/game
import ../rules/draft { Tool }
import ../rules/drops { max_delay }
import ../rules/fill { Fill }
import ./easel { Easel }
import ./sketchbook

type Direction = back | forward

const commands = [
  shortcuts.Command { id: Direction.back, label: "Undo", keys: "mod+z" },
  shortcuts.Command { id: Direction.forward, label: "Redo", keys: "mod+shift+z" },
]

var listener = shortcuts.Listener()

// The page calls this, since the focus may be in its header.
pub fn use_shortcut(event: KeyEvent) {
  match @listener.press(event, commands) {
    some(:back) => sketchbook.step_back()
    some(:forward) => sketchbook.step_forward()
    none => return
  }
}

pub view Studio(on.duel) {
  <div class="desk">
    <Toolbox/>
    <div class="easel"><Easel/></div>
    <div class="panel">
      <Balance/>
      <button class="primary" on.click={on.duel()}>"Duel on this drawing"</button>
      <button on.click={sketchbook.start_from(game.duel.start)}>
        "Start from the duel's picture"
      </button>
    </div>
  </div>
}

view Toolbox() {
  <section class="tile toolbox" aria-label="Tools">
    <div class="tools">
      for tool in Tool.all {
        <button
          class="plain"
          aria-pressed={sketchbook.tool == tool}
          on.click={sketchbook.pick(tool)}
        >
          <ToolIcon tool={tool}/>
          {tool.title}
        </button>
      }
    </div>
    <div class="steps">
      <button disabled={not sketchbook.can_undo} on.click={sketchbook.step_back()}>
        <Icon name={icons.undo_2}/>"Undo"
      </button>
      <button disabled={not sketchbook.can_redo} on.click={sketchbook.step_forward()}>
        <Icon name={icons.redo_2}/>"Redo"
      </button>
      <button on.click={sketchbook.clear()}><Icon name={icons.trash}/>"Clear"</button>
    </div>
  </section>
}

view ToolIcon(tool: Tool) {
  <Icon
    name={match tool {
      :pencil => icons.pencil
      :eraser => icons.eraser
      :line => icons.slash
      :box => icons.square
      :oval => icons.circle
      :diamond => icons.diamond
    }}
  />
}

view Balance() {
  live score = Fill.of(sketchbook.picture).score()

  <section class="tile balance" aria-label="Balance">
    <h2>
      "Red "
      <b class="paint-red">"{@score.red}"</b>
      ", Blue "
      <b class="paint-blue">"{@score.blue}"</b>
    </h2>
    <p class="muted">
      "Straight lines stop both paints, and slanted ones only stop Red. Drag a bucket to move it, and leave some rooms dry to fight over."
    </p>
    <label>
      "Blue pours {sketchbook.draft.delay.with_noun("tick", "ticks")} late"
      <input
        type="range"
        aria-label="Blue's delay"
        min="1"
        max={max_delay}
        value={Int(sketchbook.draft.delay)}
        on.input={sketchbook.slide_delay(value)}
        on.change={sketchbook.end_step()}
        // Chromium sends no change for an interrupted touch, or for a later return to where it
        // began.
        on.pointercancel={sketchbook.end_step()}
        on.pointerup={sketchbook.end_step()}
        on.keyup={sketchbook.end_step()}
      />
    </label>
    <button on.click={sketchbook.even_out()}>"Choose the fairest delay"</button>
  </section>
}
