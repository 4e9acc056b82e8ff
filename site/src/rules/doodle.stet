// Makes up a picture of overlapping shapes, on which neither paint starts far ahead.
import random { Rng }
import ./fill { Fill }
import ./grid { Drawing, Pixel, at, blank, distance, neighbors, pixel_count, side }
import ./picture { Picture }
import ./shapes { Form, Point, Shape }

const collages_to_try = 8
const placings_to_try = 60
const missing_pixels = 5

// The rest of the sheet is ink, or is left dry to be fought over.
const ideal_painted = 510
const worst_flaw = 150

pub fn random_doodle() -> Picture { doodle(Random.below(1_000_000_000)) }

// The same seed always gives the same picture.
pub fn doodle(seed: Int) -> Picture {
  var rng = random.new(seed)
  loop {
    collages = List.filled_by(collages_to_try, _ => collage(edit rng))
    drawing = collages.min_by(it => blots(it)) else continue
    placings = List.filled_by(placings_to_try, _ => place_buckets(drawing, edit rng))
    picture = placings.filter_map(it => it).min_by(it => flaw(it)) else continue
    if flaw(picture) <= worst_flaw { return picture }
  }
}

fn flaw(picture: Picture) -> Int {
  score = Fill.of(picture).score()
  3 * score.lead(:red).abs() + (score.red + score.blue - ideal_painted).abs()
}

const forms: List<Form> = [:box, :box, :oval, :oval, :diamond, :house]

// Pastes shapes over each other like paper cutouts, down the left and the middle of the sheet. The
// right is a mirror of the left, which makes the jumble look like a church window.
fn collage(edit rng: Rng) -> Drawing {
  var centers = List.filled_by(forms.size, i => Point { x: 4 + i % 2 * 10, y: 4 + i / 2 * 10 })
  rng.shuffle(edit centers)
  var drawing = blank
  for i, center in centers {
    shape = shape_near(center, forms[i], edit rng)
    for pixel in shape.body() { drawing[pixel] = false }
    for pixel in shape.outline() { drawing[pixel] = true }
  }

  for y in 0..side {
    for x in 0..side / 2 { drawing[at(side - 1 - x, y)] = drawing[at(x, y)] }
  }

  with_holes(drawing, edit rng)
}

fn with_holes(take drawing: Drawing, edit rng: Rng) -> Drawing {
  var inked = List<Pixel>()
  for pixel in 0..pixel_count {
    if drawing[pixel] { inked.push(pixel) }
  }

  for pixel in rng.sample(inked, missing_pixels) { drawing[pixel] = false }
  drawing
}

fn shape_near(center: Point, form: Form, edit rng: Rng) -> Shape {
  width = if form == :diamond { 2 * rng.between(6, 8) } else { rng.between(10, 15) }
  height = if form is :diamond | :oval { width } else { rng.between(9, 14) }
  x = center.x - width / 2 + rng.between(-2, 0)
  y = center.y - height / 2 + rng.between(-2, 2)
  Shape { form, from: Point { x, y }, to: Point { x: x + width, y: y + height } }
}

// Counts the solid squares of four pixels, which appear where two outlines run together.
fn blots(drawing: Drawing) -> Int {
  var count = 0
  for pixel in 0..pixel_count - side - 1 {
    if [0, 1, side, side + 1].all(step => drawing[pixel + step]) { count += 1 }
  }

  count
}

fn place_buckets(drawing: Drawing, edit rng: Rng) -> Picture? {
  (red, blue) = (try roomy_pixel(drawing, edit rng), try roomy_pixel(drawing, edit rng))
  if distance(red, blue) < side / 2 { return none }
  Picture.of(drawing, red, blue, rng.between(4, 10))
}

// Looks for a place where a bucket's pad would erase nothing.
fn roomy_pixel(drawing: Drawing, edit rng: Rng) -> Pixel? {
  for _ in 0..20 {
    pixel = rng.below(pixel_count)
    pad = neighbors(:blue, pixel) + [pixel]
    if pad.size == 9 and pad.all(it => not drawing[it]) { return pixel }
  }

  none
}
