import ./sketches { along_bottom, odd_columns, on_bottom_row }

fn held(columns: [Int], side: Paint) -> LinkDuel {
  LinkDuel { id: 7, duel: along_bottom(columns), side, stamp: 1 }
}

const all_ten = odd_columns(10)

test "a player edits only on their own turns" {
  var mine = held([], :red)
  expect mine.stage() == :your_turn and not mine.has_link_to_send()
  expect mine.play(on_bottom_row(1), 2) and mine.stamp == 2
  expect mine.stage() == :waiting and mine.has_link_to_send()
  expect not mine.play(on_bottom_row(3), 3) and mine == LinkDuel { ..held([1], :red), stamp: 2 }
}

test "after the last edit only Blue has a link to send" {
  expect held(all_ten, :blue).has_link_to_send() and not held(all_ten, :red).has_link_to_send()
  expect held(all_ten, :red).stage() == :over
}

test "a link with more edits adds them, whoever made them, and the bucket is kept" {
  (side, size) = (each(Paint.all), each(2, 3, 10))
  var mine = LinkDuel { ..held([1], side), is_hidden: true }
  expect mine.take_in(along_bottom(all_ten[..size]), 5) == :new_edits
  expect mine == LinkDuel { ..held(all_ten[..size], side), stamp: 5 }
}

test "any other link only brings back a hidden row, and names the first edit that differs" {
  (sent, due): (List<Int>, Finding) = each(
    ([], :no_new_edit),
    ([1, 3], :no_new_edit),
    ([1, 3, 5], :no_new_edit),
    ([21], :differs(1)),
    ([3, 1, 5], :differs(1)),
    ([1, 21, 23], :differs(2)),
    ([1, 3, 21, 7, 9], :differs(3)),
  )
  var mine = LinkDuel { ..held([1, 3, 5], :red), is_hidden: true }
  expect mine.take_in(along_bottom(sent), 5) == due and mine == held([1, 3, 5], :red)
}

test "a link with another picture changes nothing" {
  hidden = LinkDuel { ..held([1], :red), is_hidden: true }
  var mine = copy hidden
  expect mine.take_in(along_bottom([1, 3], exhibit: :cat), 5) == :other_picture and mine == hidden
}

test "the list has my turns, then those that wait, then the results, each with the latest first" {
  duels = [
    LinkDuel { ..held(all_ten, :red), stamp: 8 },
    LinkDuel { ..held([], :blue), stamp: 2 },
    LinkDuel { ..held([], :red), stamp: 1 },
    LinkDuel { ..held([1], :red), stamp: 6 },
    LinkDuel { ..held([], :red), stamp: 7, is_hidden: true },
    LinkDuel { ..held(all_ten, :blue), stamp: 9 },
    LinkDuel { ..held([1], :blue), stamp: 3 },
  ]
  expect listed(duels).map(kept => kept.stamp) == [3, 1, 6, 2, 9, 8] and listed([]).is_empty()
}
