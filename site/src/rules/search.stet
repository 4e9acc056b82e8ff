// Finds the edit that gains most, by trying every one that's allowed. Even a lone dot can decide a
// race, so none is skipped.
import ./duel { Duel }
import ./fill { Fill, gain_of }
import ./grid { Paint, Pixel, pixel_count, side }

// Each pixel costs a flood, so they're tried a few rows at a time.
const pixels_a_step = 4 * side

// The edit is allowed, no allowed edit would gain more for the player whose turn it is, and none
// before it in reading order would gain as much. There's only no choice if no edit is allowed.
pub spec fn is_best(duel: Duel, choice: Pixel?) -> Bool {
  pixel = choice else return every other: Pixel { duel.refusal(other) is not none }
  player = duel.turn() else return false
  duel.refusal(pixel) is none and every other: Pixel {
    if duel.refusal(other) is none {
      gain_of(duel.picture, other, player) <= gain_of(duel.picture, pixel, player)
        and (other >= pixel
          or gain_of(duel.picture, other, player) < gain_of(duel.picture, pixel, player))
    }
  }
}

data Candidate { pixel: Pixel, gain: Int }

pub type Search {
  pub readonly duel: Duel,
  player: Paint,
  tried: Size = 0,
  leader: Candidate? = none,
}
  claim @duel.turn() == @player and @tried <= pixel_count
  claim leads(@duel, @player, @leader, @tried)

// The leader is the best allowed edit among the pixels that have been tried.
spec fn leads(duel: Duel, player: Paint, leader: Candidate?, tried: Int) -> Bool {
  if leader is some(it) {
    duel.refusal(it.pixel) is none
      and it.pixel < tried
      and it.gain == gain_of(duel.picture, it.pixel, player)
      and every pixel: Pixel {
        if pixel < tried and duel.refusal(pixel) is none {
          gain_of(duel.picture, pixel, player) <= it.gain
            and (pixel >= it.pixel or gain_of(duel.picture, pixel, player) < it.gain)
        }
      }
  } else {
    every pixel: Pixel { pixel >= tried or duel.refusal(pixel) is not none }
  }
}

// Returns none if the duel is over.
pub fn Search.of(duel: Duel) -> Search? {
  claim if result is some(search) { identical(search.duel, duel) } else { duel.is_over() }

  Search { duel, player: try duel.turn() }
}

pub fn Search.is_done(self) -> Bool { @tried == pixel_count }

pub spec fn Search.steps_left(self) -> Int { (pixel_count - @tried).ceil_div(pixels_a_step) }

pub fn Search.go_on(edit self) {
  claim identical(@duel, old @duel)
  claim @steps_left() == max(old @steps_left() - 1, 0)

  lead = Fill.of(@duel.picture).score().lead(@player)
  end = min(@tried + pixels_a_step, pixel_count)
  for pixel in @tried..end {
    invariant leads(@duel, @player, @leader, pixel)

    if @duel.refusal(pixel) is not none { continue }
    gain = Fill.of(@duel.picture.with_flip(pixel)).score().lead(@player) - lead
    if @leader is some(leader) and leader.gain >= gain { continue }
    @leader = Candidate { pixel, gain }
  }

  @tried = end
}

pub fn Search.best(self) -> Pixel? {
  claim if @is_done() { is_best(@duel, result) }

  @leader?.pixel
}
