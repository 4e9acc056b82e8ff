// Why a pixel that isn't a suspect can't be a leak: changing it changes no other pixel's reach.
part of leaks

proof fn clears_the_rest(picture: Picture, paint: Paint, reached: Area, pixel: Pixel) {
  require not picture.is_pad(pixel) and is_reach(picture.drawing, picture.bucket(paint), reached)
  require not is_suspect(picture.drawing, paint, reached, pixel)
  claim every leak: Leak {
    if leak.paint == paint and leak.pixel == pixel { not is_real(picture, leak) }
  }

  bucket = picture.bucket(paint)
  changed = flipped(picture.drawing, pixel)
  before = reach(picture.drawing, bucket)
  after = reach(changed, bucket)
  prove every other: Pixel { before[other] == reached[other] }
  if picture.drawing[pixel] {
    opens_nothing(picture.drawing, changed, bucket, reached, after, pixel)
  } else {
    stays_inside(changed, picture.drawing, bucket, after, reached, pixel)
    if reached[pixel] { goes_around(changed, picture.drawing, bucket, after, pixel) }
    opens_nothing(changed, picture.drawing, bucket, after, reached, pixel)
  }

  prove every other: Pixel {
    other == pixel or not is_reversed(picture, paint, pixel, other)
  }

  prove every leak: Leak {
    if leak.paint == paint and leak.pixel == pixel { not is_real(picture, leak) }
  } by {
    if leak.area.size > 0 { prove leak.area.has(leak.area[0]) }
  }
}

// The drawings only differ at the pixel, which is ink in `shut`.
spec fn is_gate(shut: Drawing, open: Drawing, pixel: Pixel) -> Bool {
  shut[pixel]
    and not open[pixel]
    and every other: Pixel { other == pixel or shut[other] == open[other] }
}

// If the paint gets to one clear neighbor of the pixel, it gets to them all.
spec fn is_bypassed(shut: Drawing, paint: Paint, area: Area, pixel: Pixel) -> Bool {
  every from: Pixel {
    every to: Pixel {
      if area[from] and touches(paint, from, pixel) and touches(paint, pixel, to) and not shut[to] {
        area[to]
      }
    }
  }
}

// Ink never adds to a reach.
proof fn stays_inside(
  shut: Drawing,
  open: Drawing,
  bucket: Bucket,
  less: Area,
  more: Area,
  pixel: Pixel,
) {
  require is_gate(shut, open, pixel)
    and is_reach(shut, bucket, less)
    and is_reach(open, bucket, more)
  claim every other: Pixel {
    if less[other] { more[other] }
  }
}

// Erasing a pixel that the paint can do without gives it no other.
proof fn opens_nothing(
  shut: Drawing,
  open: Drawing,
  bucket: Bucket,
  less: Area,
  more: Area,
  pixel: Pixel,
) {
  require is_gate(shut, open, pixel)
    and is_reach(shut, bucket, less)
    and is_reach(open, bucket, more)
  require is_bypassed(shut, bucket.paint, less, pixel)
  claim every other: Pixel { other == pixel or less[other] == more[other] }

  // The old reach still holds the paint in, once the pixel is added if the paint gets to it.
  if any from: Pixel { less[from] and touches(bucket.paint, from, pixel) } {
    prove holds_in(open, bucket, flipped(less, pixel))
  } else {
    prove holds_in(open, bucket, less)
  }
}

// With one wall at most, the clear neighbors are one stretch of the ring, and each shares an edge
// with the next.
proof fn goes_around(shut: Drawing, open: Drawing, bucket: Bucket, area: Area, pixel: Pixel) {
  require is_gate(shut, open, pixel) and is_reach(shut, bucket, area)
  require walls_around(open, pixel) < 2
  claim is_bypassed(shut, bucket.paint, area, pixel)
}

// An area is listed in reading order, so there's just one way to write down a pixel's leak.
proof fn has_one_area(picture: Picture, paint: Paint, pixel: Pixel, area: [Pixel]) {
  require every i in 1..area.size { area[i - 1] < area[i] }
  require every other: Pixel {
    area.has(other) == (other != pixel and is_reversed(picture, paint, pixel, other))
  }

  claim every leak: Leak {
    if is_real(picture, leak) and leak.paint == paint and leak.pixel == pixel { leak.area == area }
  }

  prove every leak: Leak {
    if is_real(picture, leak) and leak.paint == paint and leak.pixel == pixel { leak.area == area }
  } by {
    have_one_order(leak.area, area)
  }
}

proof fn have_one_order(a: [Pixel], b: [Pixel]) {
  require every i in 1..a.size { a[i - 1] < a[i] }
  require every i in 1..b.size { b[i - 1] < b[i] }
  require every pixel: Pixel { a.has(pixel) == b.has(pixel) }
  claim a == b

  same_members_sorted(a, b, (x, y) => x < y)
}
