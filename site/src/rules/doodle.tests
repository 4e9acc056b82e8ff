test "a seed always gives the same picture" {
  expect doodle(1) == doodle(1) and doodle(1) != doodle(2)
}
