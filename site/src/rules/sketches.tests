// Small drawings for tests, written as text.
import ./drops { Drops }
import ./grid { Drawing, Pixel, at, pixel_count }

// Puts the rows in the top left corner of a sheet that's otherwise solid ink. A # is ink.
pub fn carved(rows: [Str]) -> Drawing {
  var drawing: Drawing = [true; pixel_count]
  for y, line in rows {
    for x, mark in line.bytes { drawing[at(x, y)] = mark == '#' }
  }

  drawing
}

// The top left corner of a fill, with r and b for the paints and a dot for anything else.
pub fn shown(drops: Drops, width: Int, height: Int) -> List<Text> {
  List.filled_by(height, y => List.filled_by(width, x => letter(drops, at(x, y))).join(""))
}

fn letter(drops: Drops, pixel: Pixel) -> Text {
  drop = drops[pixel] else return "."
  if drop.paint == :red { "r" } else { "b" }
}
