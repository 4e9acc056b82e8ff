import ./sketches { speckled }

test "a picture's code reads back as that picture" (seed: u32) {
  picture = speckled(seed)
  expect decode(encode(picture)) == picture
}

test "a damaged code is refused" {
  ink = "00".repeat(98)
  expect decode("0-100-5-{ink}") is not none
  for code in [
    "", "0-100-5", "0-100-5-{ink[2..]}", "0-100-5-{ink}00", "0-100-5-zz{ink[2..]}", "0-784-5-{ink}",
    "0-1-5-{ink}", "0-100-0-{ink}", "0-100-21-{ink}", "x-100-5-{ink}",
  ] {
    expect decode(code) is none
  }
}
