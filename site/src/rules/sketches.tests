// Small drawings for tests, written as text.
import random
import ./doodle { doodle }
import ./drops { Delay, Drops }
import ./duel { Duel, replay }
import ./gallery { Exhibit }
import ./grid { Drawing, Pixel, at, pixel_count, side }
import ./picture { Picture }

// Puts the rows in the top left corner of a sheet that's otherwise solid ink. A # is ink.
pub fn carved(rows: [Str]) -> Drawing {
  var drawing: Drawing = [true; pixel_count]
  for y, line in rows {
    for x, mark in line.bytes { drawing[at(x, y)] = mark == '#' }
  }

  drawing
}

// The top left corner of a fill, with r and b for the paints and a dot for anything else.
pub fn shown(drops: Drops, width: Int, height: Int) -> List<Text> {
  List.filled_by(height, y => List.filled_by(width, x => letter(drops, at(x, y))).join(""))
}

fn letter(drops: Drops, pixel: Pixel) -> Text {
  drop = drops[pixel] else return "."
  if drop.paint == :red { "r" } else { "b" }
}

// A carved drawing with the buckets where the rows have an R and a B.
pub fn sketch(rows: [Str], delay: Delay = 1) -> Picture {
  Picture.of(carved(rows), place_of('R', rows), place_of('B', rows), delay)
    else panic("the buckets are too close")
}

fn place_of(mark: u8, rows: [Str]) -> Pixel {
  y = rows.find_where(line => line.has(mark)) else panic("a bucket is missing")
  at(rows[y].find(mark) else 0, y)
}

// A picture of random specks.
pub fn speckled(seed: Int, least_ink: F64 = 0.2, ink_spread: F64 = 0.4) -> Picture {
  var rng = random.new(seed), drawing: Drawing = [false; pixel_count]
  density = least_ink + rng.float() * ink_spread
  for pixel in 0..pixel_count { drawing[pixel] = rng.chance(density) }
  loop {
    (red, blue) = (rng.below(pixel_count), rng.below(pixel_count))
    if Picture.of(drawing, red, blue, rng.between(1, 20)) is some(picture) { return picture }
  }
}

// A duel after some random edits, on a picture of outlines, of many specks or of very few.
pub fn random_duel(seed: Int, edits: Int) -> Duel {
  var rng = random.new(seed)
  var duel = Duel(match seed % 3 {
    0 => doodle(seed)
    1 => speckled(seed)
    else => speckled(seed, least_ink: 0.0, ink_spread: 0.05)
  })

  while duel.edits.size < edits { _ = duel.play(rng.below(pixel_count)) }
  duel
}

// Columns count from 1 here, as they do on the page.
pub fn on_bottom_row(column: Int) -> Pixel { at(column - 1, side - 1) }

// Edits in these columns are far enough apart to be allowed.
pub fn odd_columns(count: Int) -> List<Int> { List.filled_by(count, i => 2 * i + 1) }

// A duel whose edits are in these columns of the bottom row. On the cottage, Blue stays 82 ahead.
pub fn along_bottom(columns: [Int], exhibit: Exhibit = :cottage) -> Duel {
  replay(exhibit.picture(), columns.map(column => on_bottom_row(column))) else panic("refused")
}

// The code of a picture whose best edits win a race, and don't open or shut an area for the winner.
pub const close_race = "604-393-9-00040200204000000108000800014000200004000240002000040002400020000400027b00e02f7cff4301000808204000000204002046000092040020500001050a282840416c01e803080001400020000800010001080020400000040200c03000"
