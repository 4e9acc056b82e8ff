import ./grid { at, flipped }
import ./sketches { speckled }

test "a picture's code reads back as that picture" (seed: u32) {
  picture = speckled(seed)
  expect decode(encode(picture)) == picture
}

// A round trip would still pass if both halves changed, and old links would then open wrongly.
test "a code keeps its spelling" {
  drawing = flipped(flipped(flipped(blank, at(0, 0)), at(13, 0)), at(27, 27))
  picture = Picture.of(drawing, at(2, 5), at(20, 3), 7) else panic("refused")
  expect encode(picture) == "142-104-7-0120{"00".repeat(95)}80"
}

test "a damaged code is refused" {
  ink = "00".repeat(98)
  expect decode("0-100-5-{ink}") is not none
  for code in [
    "", "0-100-5", "0-100-5-{ink[2..]}", "0-100-5-{ink}00", "0-100-5-zz{ink[2..]}", "0-784-5-{ink}",
    "0-1-5-{ink}", "0-100-0-{ink}", "0-100-21-{ink}", "x-100-5-{ink}",
  ] {
    expect decode(code) is none
  }
}
