test "Red has four neighbors and Blue has eight" {
  expect neighbors(:red, at(5, 7)) == [at(4, 7), at(6, 7), at(5, 6), at(5, 8)]
  expect neighbors(:blue, at(5, 7))[4..] == [at(4, 6), at(6, 6), at(4, 8), at(6, 8)]
}

test "the sheet doesn't wrap around" {
  expect neighbors(:blue, at(27, 0)) == [at(26, 0), at(27, 1), at(26, 1)]
  expect neighbors(:blue, at(0, 27)) == [at(1, 27), at(0, 26), at(1, 26)]
  expect find(28, 0) is none and find(0, -1) is none and find(27, 27) == 783
}
