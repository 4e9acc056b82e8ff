// A picture that someone is drawing by hand.
import ./drops { Delay, max_delay }
import ./fill { Fill }
import ./grid { Drawing, Paint, Pixel, at, distance, side }
import ./picture { Picture, is_on_pad, pad_width }
import ./shapes { Form, Point, Shape, line }

pub table Tool | title: Str | form: Form? {
  pencil       | "Pencil"   | none
  eraser       | "Eraser"   | none
  line         | "Line"     | none
  box          | "Box"      | Form.box
  oval         | "Oval"     | Form.oval
  diamond      | "Diamond"  | Form.diamond
}

// Unlike a Picture, a draft keeps the ink under its buckets, so moving one leaves no scar.
pub type Draft {
  pub readonly drawing: Drawing,
  pub readonly red: Pixel,
  pub readonly blue: Pixel,
  pub readonly delay: Delay,
}
  claim distance(@red, @blue) >= pad_width and @delay > 0

// Returns none if the pads overlap, or if Blue wouldn't be late.
pub fn Draft.from_parts(drawing: Drawing, red: Pixel, blue: Pixel, delay: Delay) -> Draft? {
  if distance(red, blue) < pad_width or delay == 0 { return none }
  Draft { drawing, red, blue, delay }
}

pub fn Draft.of(picture: Picture) -> Draft {
  Draft { drawing: picture.drawing, red: picture.red, blue: picture.blue, delay: picture.delay }
}

pub fn Draft.picture(self) -> Picture {
  // A duel or a link has all that was drawn, but for the ink on the pads.
  claim result.red == @red and result.blue == @blue and result.delay == @delay
  claim every pixel: Pixel {
    result.drawing[pixel] == (@drawing[pixel] and not result.is_pad(pixel))
  }

  Picture.of(@drawing, @red, @blue, @delay) else panic("a draft's buckets are always apart")
}

pub fn Draft.bucket_at(self, pixel: Pixel) -> Paint? {
  if is_on_pad(@red, pixel) { :red } else if is_on_pad(@blue, pixel) { :blue } else { none }
}

// The bucket stays on the sheet, and doesn't move if it would land on the other one.
pub fn Draft.move_bucket(edit self, paint: Paint, to: Point) {
  pixel = at(to.x.clamp(0, side - 1), to.y.clamp(0, side - 1))
  if paint == :red and distance(pixel, @blue) >= pad_width { @red = pixel }
  if paint == :blue and distance(@red, pixel) >= pad_width { @blue = pixel }
}

// The pencil and the eraser follow the whole path. The other tools go from its start to its end.
pub fn Draft.apply(edit self, tool: Tool, path: [Point]) {
  (some(from), some(to)) = (path.first(), path.last()) else return
  pixels = match tool.form {
    some(form) => Shape { form, from, to }.outline()
    none if tool == :line => line(from, to)
    none => trail(path)
  }

  for pixel in pixels { @drawing[pixel] = tool != :eraser }
}

fn trail(path: [Point]) -> List<Pixel> {
  var pixels = List<Pixel>()
  for i, point in path { pixels.extend(line(path[max(i - 1, 0)], point)) }
  pixels
}

pub fn Draft.clear(edit self) { @drawing.fill(false) }

pub fn Draft.set_delay(edit self, ticks: Int) { @delay = ticks.clamp(1, max_delay) }

// Chooses the delay that starts the paints closest, and keeps the present one if none is closer.
pub fn Draft.even_out(edit self) {
  var trial = copy self
  for ticks in 1..=max_delay {
    trial.set_delay(ticks)
    if trial.gap() < @gap() { @set_delay(ticks) }
  }
}

fn Draft.gap(self) -> Int { Fill.of(@picture()).score().lead(:red).abs() }
