import ./leaks { find_leaks }

test "a seed always gives the same picture" {
  expect doodle(1) == doodle(1) and doodle(1) != doodle(2)
}

test "a doodle starts close, with leaks to fight over" (seed: u32) {
  picture = doodle(seed)
  score = Fill.of(picture).score()
  expect score.lead(:red).abs() <= 50 and score.red > 100 and score.blue > 100
  expect not find_leaks(picture, :red).is_empty()
}
