// Everything that the canvas shows at one moment, as a plain value.
import ../rules/fill { Fill }
import ../rules/grid { Paint, Pixel }
import ../rules/picture { Picture }
import ../rules/survey { Mark }
import ../rules/tips { Tip }

pub type Wash =
  // Pale paint, where it would end up. Pixels whose owner isn't the same in `before` stand out.
  | preview(fill: Fill, before: Fill)
  // Real paint, as far as it has run after some ticks.
  | poured(fill: Fill, clock: F64)

// A tick is under way until the clock reaches it. The canvas and the score both go by this.
pub fn tick_at(clock: F64) -> Int { clock.ceil().to_int() else panic("the clock isn't a number") }

// The cursor is in the color of the player who's aiming, and has none where it can't be used.
pub data Cursor { pixel: Pixel, paint: Paint? }

pub data Scene {
  picture: Picture,
  wash: Wash,
  edits: List<Pixel> = [],
  marks: List<Mark> = [],
  tips: List<Tip> = [],
  cursor: Cursor? = none,
}

pub fn Scene.preview(picture: Picture) -> Scene {
  fill = Fill.of(picture)
  Scene { picture, wash: :preview(fill, fill) }
}

// The letter that marks the tip at this position.
pub fn letter(position: Size) -> Text { "{Char('A' + u8(position))}" }
