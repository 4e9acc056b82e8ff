// A picture as a short text, for links and for saving.
import codec
import ./drops { Delay }
import ./grid { Pixel, blank, pixel_count }
import ./picture { Picture }

// The buckets' pixels, Blue's delay and a bit for each pixel of ink, with dashes between them.
pub fn encode(picture: Picture) -> Text {
  var bytes = List.filled(pixel_count / 8, u8(0))
  for pixel, is_ink in picture.drawing {
    if is_ink { bytes[pixel / 8] |= u8(1) << (pixel % 8) }
  }

  "{picture.red}-{picture.blue}-{picture.delay}-{codec.hex(bytes)}"
}

// Returns none for any text that isn't a picture's code.
pub fn decode(code: Str) -> Picture? {
  [red, blue, delay, hex] = code.split('-').list() else return none
  bytes = try codec.from_hex(hex)
  if bytes.size != pixel_count / 8 { return none }
  var drawing = blank
  for pixel in 0..pixel_count { drawing[pixel] = (bytes[pixel / 8] >> (pixel % 8)) & 1 == 1 }
  Picture.of(
    drawing,
    try Pixel.of(try red.to_int()),
    try Pixel.of(try blue.to_int()),
    try Delay.of(try delay.to_int()),
  )
}
