// Makes up a picture of overlapping outlines, on which neither paint starts far ahead.
import random { Rng }
import ./fill { Fill }
import ./grid { Drawing, Pixel, blank, column, distance, neighbors, pixel_count, row, side }
import ./picture { Picture }
import ./shapes { Point, Shape, outline }

const attempts = 40

// The same seed always gives the same picture.
pub fn doodle(seed: Int) -> Picture {
  var rng = random.new(seed)
  var best = attempt(edit rng), best_flaw = flaw(best)
  for _ in 1..attempts {
    other = attempt(edit rng)
    if flaw(other) < best_flaw { (best, best_flaw) = (other, flaw(other)) }
  }

  best
}

// A good start is close, and leaves about a third of the sheet dry to fight over.
fn flaw(picture: Picture) -> Int {
  score = Fill.of(picture).score()
  2 * (score.lead(:red) - 0).abs() + (score.red + score.blue - 380).abs()
}

fn attempt(edit rng: Rng) -> Picture {
  loop {
    drawing = scribble(edit rng)
    red = roomy_pixel(drawing, edit rng) else continue
    blue = roomy_pixel(drawing, edit rng) else continue
    if distance(red, blue) < side / 2 { continue }
    if Picture.of(drawing, red, blue, rng.between(4, 10)) is some(picture) { return picture }
  }
}

fn scribble(edit rng: Rng) -> Drawing {
  var drawing = blank
  for shape in [Shape.box, Shape.oval, Shape.box, Shape.oval, Shape.box] {
    (width, height) = (rng.between(8, 18), rng.between(8, 18))
    from = Point { x: rng.between(-3, side + 2 - width), y: rng.between(-3, side + 2 - height) }
    pixels = outline(shape, from, Point { x: from.x + width, y: from.y + height })
    for pixel in pixels { drawing[pixel] = true }
    for pixel in rng.sample(pixels, min(2, pixels.size)) { drawing[pixel] = false }
  }

  drawing
}

fn roomy_pixel(drawing: Drawing, edit rng: Rng) -> Pixel? {
  for _ in 0..20 {
    pixel = rng.below(pixel_count)
    around = neighbors(:blue, pixel)
    if around.size == 8 and not drawing[pixel] and around.all(next => not drawing[next]) {
      return pixel
    }
  }

  none
}
