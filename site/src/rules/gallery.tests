import ./fill { Fill, Score }

test "each picture opens with the score that its buckets were placed for" {
  expect Exhibit.all.map(exhibit => Fill.of(exhibit.picture()).score()) == [
    Score { red: 180, blue: 262 },
    Score { red: 321, blue: 287 },
    Score { red: 241, blue: 345 },
    Score { red: 222, blue: 349 },
  ]
}
