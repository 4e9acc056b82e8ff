import ./duel { replay }
import ./gallery { Exhibit }
import ./grid { at }

// A duel whose edits are in these columns of the bottom row.
fn along(columns: [Int], exhibit: Exhibit = :cottage) -> Duel {
  replay(exhibit.picture(), columns.map(x => at(x, 27))) else panic("refused")
}

fn held(columns: [Int], side: Paint) -> LinkDuel {
  LinkDuel { id: 7, duel: along(columns), side, stamp: 1 }
}

const all_ten: List<Int> = [0, 2, 4, 6, 8, 10, 12, 14, 16, 18]

test "a player edits only on their own turns" {
  var mine = held([], :red)
  expect mine.stage() == :your_turn and not mine.has_link_to_send()
  expect mine.play(at(0, 27), 2) and mine.stamp == 2
  expect mine.stage() == :waiting and mine.has_link_to_send()
  expect not mine.play(at(2, 27), 3) and mine == LinkDuel { ..held([0], :red), stamp: 2 }
}

test "after the last edit only Blue has a link to send" {
  expect held(all_ten, :blue).has_link_to_send() and not held(all_ten, :red).has_link_to_send()
  expect held(all_ten, :red).stage() == :over
}

test "a link with more edits adds them, whoever made them, and the bucket is kept" {
  (side, size) = (each(Paint.all), each(2, 3, 10))
  var mine = LinkDuel { ..held([0], side), is_hidden: true }
  expect mine.take_in(along(all_ten[..size]), 5) == :new_edits
  expect mine == LinkDuel { ..held(all_ten[..size], side), stamp: 5 }
}

test "any other link only brings back a hidden row, and names the first edit that differs" {
  (sent, due): (List<Int>, Finding) = each(
    ([], :no_new_edit),
    ([0, 2], :no_new_edit),
    ([0, 2, 4], :no_new_edit),
    ([20], :differs(1)),
    ([2, 0, 4], :differs(1)),
    ([0, 20, 22], :differs(2)),
    ([0, 2, 20, 6, 8], :differs(3)),
  )
  var mine = LinkDuel { ..held([0, 2, 4], :red), is_hidden: true }
  expect mine.take_in(along(sent), 5) == due and mine == held([0, 2, 4], :red)
}

test "a link with another picture changes nothing" {
  hidden = LinkDuel { ..held([0], :red), is_hidden: true }
  var mine = copy hidden
  expect mine.take_in(along([0, 2], exhibit: :cat), 5) == :other_picture and mine == hidden
}

test "the list has my turns, then those that wait, then the results, each with the latest first" {
  duels = [
    LinkDuel { ..held(all_ten, :red), stamp: 8 },
    LinkDuel { ..held([], :blue), stamp: 2 },
    LinkDuel { ..held([], :red), stamp: 1 },
    LinkDuel { ..held([0], :red), stamp: 6 },
    LinkDuel { ..held([], :red), stamp: 7, is_hidden: true },
    LinkDuel { ..held(all_ten, :blue), stamp: 9 },
    LinkDuel { ..held([0], :blue), stamp: 3 },
  ]
  expect listed(duels).map(kept => kept.stamp) == [3, 1, 6, 2, 9, 8] and listed([]).is_empty()
}
