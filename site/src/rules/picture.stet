// A drawing with both buckets standing on it, ready to pour.
import ./drops { Bucket, Delay }
import ./grid { Drawing, Paint, Pixel, distance, flipped, pixel_count, touches }

// A bucket stands on a clear pad of three pixels by three, so that it can't be inked in cheaply.
pub const pad_width = 3

pub type Picture {
  pub readonly drawing: Drawing,
  pub readonly red: Pixel,
  pub readonly blue: Pixel,
  pub readonly delay: Delay,
}
  claim distance(@red, @blue) >= pad_width
  claim every pixel: Pixel {
    if is_on_pad(@red, pixel) or is_on_pad(@blue, pixel) { not @drawing[pixel] }
  }
  // Blue always pours later than Red.
  claim @delay > 0

pub fn is_on_pad(bucket: Pixel, pixel: Pixel) -> Bool {
  claim result == (pixel == bucket or touches(:blue, bucket, pixel))

  distance(bucket, pixel) <= pad_width / 2
}

// Clears the ink from both pads. Returns none if the pads overlap, or if Blue wouldn't be late.
pub fn Picture.of(drawing: Drawing, red: Pixel, blue: Pixel, delay: Delay) -> Picture? {
  claim (result is none) == (distance(red, blue) < pad_width or delay == 0)
  claim if result is some(it) {
    it.red == red and it.blue == blue and it.delay == delay and every pixel: Pixel {
      it.drawing[pixel] == (drawing[pixel] and not it.is_pad(pixel))
    }
  }

  if distance(red, blue) < pad_width or delay == 0 { return none }
  var cleared = copy drawing
  for pixel in 0..pixel_count {
    if is_on_pad(red, pixel) or is_on_pad(blue, pixel) { cleared[pixel] = false }
  }

  Picture { drawing: cleared, red, blue, delay }
}

pub fn Picture.bucket(self, paint: Paint) -> Bucket {
  claim result.paint == paint and (result.delay > 0) == (paint == :blue)
  claim if paint == :red {
    result.pixel == @red
  } else {
    result.pixel == @blue and result.delay == @delay
  }

  match paint {
    :red => Bucket { paint, pixel: @red }
    :blue => Bucket { paint, pixel: @blue, delay: @delay }
  }
}

pub fn Picture.is_pad(self, pixel: Pixel) -> Bool {
  claim result == (distance(@red, pixel) <= 1 or distance(@blue, pixel) <= 1)

  is_on_pad(@red, pixel) or is_on_pad(@blue, pixel)
}

pub fn Picture.with_flip(self, pixel: Pixel) -> Picture {
  require not @is_pad(pixel)
  claim result.red == @red and result.blue == @blue and result.delay == @delay
  claim result.drawing == flipped(@drawing, pixel)

  Picture { ..self, drawing: flipped(@drawing, pixel) }
}
