import ./grid { at }

const solid: Drawing = [true; pixel_count]

test "each bucket clears its own pad, and no more" {
  picture = Picture.of(solid, at(0, 0), at(10, 10), 4) else panic("refused")
  expect picture.drawing.count(is_ink => not is_ink) == 4 + 9
  expect picture.is_pad(at(11, 9)) and not picture.is_pad(at(12, 10))
}

test "pads may touch but not overlap, and Blue has to be late" {
  expect Picture.of(solid, at(5, 5), at(8, 5), 1) is not none
  expect Picture.of(solid, at(5, 5), at(7, 7), 1) is none
  expect Picture.of(solid, at(5, 5), at(20, 20), 0) is none
}
