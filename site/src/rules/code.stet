// A draft or a picture as a short text, for links and for saving.
import codec
import ./draft { Draft }
import ./drops { Delay }
import ./grid { Drawing, Pixel, blank, pixel_count }
import ./picture { Picture }

// The buckets' pixels, Blue's delay and a bit for each pixel of ink, with dashes between them.
pub spec fn is_code_of(draft: Draft, code: [u8]) -> Bool {
  [red, blue, delay, hex] = code.parts('-') else return false
  parsed_int(red) == Int(draft.red)
    and parsed_int(blue) == Int(draft.blue)
    and parsed_int(delay) == Int(draft.delay)
    and codec.hex_decoded(hex) is some(bytes)
    and bytes.size == pixel_count / 8
    and every pixel: Pixel { has_bit(bytes[pixel / 8], pixel % 8) == draft.drawing[pixel] }
}

spec fn has_bit(byte: u8, bit: Int) -> Bool { 0 <= bit < 8 and (byte >> bit) & 1 == 1 }

// A saved drawing loses nothing, not even the ink that its buckets hide.
pub proof fn gives_back_its_draft(draft: Draft) { claim decode_draft(encode_draft(draft)) == draft }

pub fn encode_draft(draft: Draft) -> Text {
  claim is_code_of(draft, result)

  var bytes = List.filled(pixel_count / 8, u8(0))
  for pixel, is_ink in draft.drawing {
    invariant bytes.size == pixel_count / 8
    invariant every other: Pixel {
      has_bit(bytes[other / 8], other % 8) == (other < pixel and draft.drawing[other])
    }

    if is_ink { bytes[pixel / 8] |= u8(1) << (pixel % 8) }
  }

  "{draft.red}-{draft.blue}-{draft.delay}-{codec.hex(bytes)}"
}

// Returns none for any text that isn't a draft's code.
pub fn decode_draft(code: Str) -> Draft? {
  claim every draft: Draft {
    if is_code_of(draft, code) { result == draft }
  }

  claim if result is some(draft) { is_code_of(draft, code) }
  claim never panics

  [red, blue, delay, hex] = code.split('-').list() else return none
  bytes = try codec.from_hex(hex)
  if bytes.size != pixel_count / 8 { return none }
  var drawing = blank
  for pixel in 0..pixel_count { drawing[pixel] = (bytes[pixel / 8] >> (pixel % 8)) & 1 == 1 }
  Draft.from_parts(
    drawing,
    try Pixel.of(try red.to_int()),
    try Pixel.of(try blue.to_int()),
    try Delay.of(try delay.to_int()),
  )
}

pub proof fn gives_back_its_picture(picture: Picture) { claim decode(encode(picture)) == picture }

pub fn encode(picture: Picture) -> Text { encode_draft(Draft.of(picture)) }

pub fn decode(code: Str) -> Picture? {
  claim every picture: Picture {
    if is_code_of(Draft.of(picture), code) { result == picture }
  }

  claim (result is none) == (decode_draft(code) is none)
  claim never panics

  decode_draft(code)?.picture()
}
