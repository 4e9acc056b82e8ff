// What one bucket could paint if it had the sheet to itself.
import ./drops { Bucket, Drops, has_spread, obeys_rules_of_flow }
import ./flood { pour }
import ./grid { Drawing, Pixel, pixel_count, touches }

part reach_proof

// A set of pixels, which is true for each one that's in it.
pub type Area = [Bool; pixel_count]

// There's a way from the bucket to the pixel, by its paint's rule, that never steps on ink.
pub spec fn can_reach(drawing: Drawing, bucket: Bucket, pixel: Pixel) -> Bool {
  any steps: Int { is_within(drawing, bucket, pixel, steps) }
}

pub spec fn is_within(drawing: Drawing, bucket: Bucket, pixel: Pixel, steps: Int) -> Bool {
  decreases steps

  if steps < 0 or drawing[pixel] { return false }
  pixel == bucket.pixel or any from: Pixel {
    touches(bucket.paint, from, pixel) and is_within(drawing, bucket, from, steps - 1)
  }
}

// The area has the bucket in it, and the paint has no way out of it.
pub spec fn holds_in(drawing: Drawing, bucket: Bucket, area: Area) -> Bool {
  area[bucket.pixel] and every from: Pixel {
    every to: Pixel {
      if area[from] and touches(bucket.paint, from, to) and not drawing[to] { area[to] }
    }
  }
}

// A reach is also the least area that holds the paint in, which makes two of them easy to compare.
pub spec fn is_reach(drawing: Drawing, bucket: Bucket, area: Area) -> Bool {
  holds_in(drawing, bucket, area)
    and (every pixel: Pixel { not (area[pixel] and drawing[pixel]) })
    and every other: Area {
      if holds_in(drawing, bucket, other) {
        every pixel: Pixel { other[pixel] or not area[pixel] }
      }
    }
}

pub fn reach(drawing: Drawing, bucket: Bucket) -> Area {
  proved require not drawing[bucket.pixel]
  claim every pixel: Pixel { result[pixel] == can_reach(drawing, bucket, pixel) }
  claim is_reach(drawing, bucket, result)

  drops = pour(drawing, [bucket])
  proof fills_its_reach(drawing, bucket, drops)
  var area: Area = [false; pixel_count]
  for pixel in 0..pixel_count { area[pixel] = drops[pixel] is not none }
  proof stays_held_in(drawing, bucket)
  area
}
