import ./gallery { Exhibit }
import ./grid { at }
import ./sketches { random_duel }

const cottage = encode(Exhibit.cottage.picture())

test "a link reads back whole, and is refused wherever it's cut short" (seed: u32, id: DuelId) {
  link = Link { id, duel: random_duel(seed, seed % 11) }
  code = link.code()
  expect Link.read(code) == link
  for size in 0..code.size { expect Link.read(code[..size]) is none }
}

// A round trip would still pass if both halves changed, and links on their way would open wrongly.
test "a link's code keeps its spelling" {
  duel = replay(Exhibit.cottage.picture(), [at(10, 3), at(6, 16)]) else panic("refused")
  expect Link { id: 47, duel }.code() == "47-0a030610-{cottage}"
  expect Link { id: 0, duel: Duel(duel.start) }.code() == "0--{cottage}"
}

test "a link is for the bucket whose turn it is, and after the last edit for Red" {
  sides = [0, 1, 2, 9, 10].map(edits => Link { id: 1, duel: random_duel(1, edits) }.side())
  expect sides == [:red, :blue, :red, :blue, :red]
}

test "a link whose edits break the rules is refused" {
  ten = List.filled_by(10, x => "{(2 * x).hex(2)}1b").join("")
  expect Link.read("47-{ten}-{cottage}")?.duel.is_over() == true

  red = Exhibit.cottage.picture().red
  (on_pad, twice, beside, eleven) = (encode_edits([red]), "0a030a03", "0a030b04", "{ten}0000")
  for edits in [on_pad, twice, beside, eleven, "1c00", "001c", "0a", "0a0", "zz03"] {
    expect Link.read("47-{edits}-{cottage}") is none
  }
}

test "a link with no proper id is refused" {
  for id in ["", "x", "-1", "{id_count}", "9".repeat(30)] {
    expect Link.read("{id}-0a03-{cottage}") is none
  }
}
