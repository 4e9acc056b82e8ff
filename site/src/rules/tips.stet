// Picks out the leaks that are worth a player's attention.
import ./duel { Duel }
import ./fill { gain_of }
import ./grid { Paint }
import ./leaks { Leak, is_real }
import ./picture { Picture }
import ./survey { Mark, Survey, least_gain }

const tips_each = 3

// A leak, the player whom it helps, and how much it would add to their lead.
pub data Tip { leak: Leak, player: Paint, gain: Int }

// Whom a leak sounds good for: its paint if it opens an area, and the other if it shuts one. The
// race may go the other way.
pub fn speaks_for(picture: Picture, leak: Leak) -> Paint {
  if picture.drawing[leak.pixel] { leak.paint } else { leak.paint.other() }
}

// The player's best few leaks. Every pixel of a thin wall opens the same area, so only the one that
// gains most is kept.
pub fn best_tips(survey: Survey, player: Paint) -> List<Tip> {
  // Each tip is one of the marked leaks, and gains the player what it says.
  claim every tip in result {
    any mark in survey.marks { mark.leaks.has(tip.leak) }
  }

  claim every tip in result {
    tip.player == player
      and tip.gain == gain_of(survey.picture, tip.leak.pixel, player)
      and tip.gain >= least_gain
  }

  // No marked pixel would gain the player more than the first tip says.
  claim every mark in survey.marks {
    gain = gain_of(survey.picture, mark.pixel, player)
    gain < least_gain or (not result.is_empty() and gain <= result[0].gain)
  }

  // The best come first, and no pixel comes twice.
  claim result.size <= tips_each
  claim every i in 0..result.size {
    every j in 0..i {
      result[j].gain >= result[i].gain and result[j].leak.pixel != result[i].leak.pixel
    }
  }

  picture = survey.picture
  helpful = survey.marks.filter(mark => mark.player == player)
  spec unsorted = helpful
  ranked = helpful.sorted_by(mark => rank(picture, mark))
  proof permutation_distinct(unsorted, ranked, mark => mark.pixel)
  kept = thinned(picture, ranked)
  prove every mark in kept { survey.marks.has(mark) and mark.player == player }
  kept.map(mark => Tip { leak: main_leak(picture, mark), player, gain: mark.gain })
}

// No leak that a player could use would gain them more than their first tip says.
pub proof fn no_leak_beats_the_first_tip(duel: Duel, player: Paint, leak: Leak) {
  require is_real(duel.picture, leak) and not duel.is_fixed(leak.pixel)
  require gain_of(duel.picture, leak.pixel, player) >= least_gain
  claim best_tips(Survey.of(duel), player).first() is some(tip)
    and tip.gain >= gain_of(duel.picture, leak.pixel, player)
}

// The first few marks, without any that's like an earlier one.
fn thinned(picture: Picture, ranked: [Mark]) -> List<Mark> {
  proved require is_ranked(ranked)
  claim is_ranked(result) and result.size <= tips_each
  claim result.first() == ranked.first()
  claim every mark in result { ranked.has(mark) }

  var kept = List<Mark>()
  for done, mark in ranked {
    invariant every other in kept { ranked[..done].has(other) }

    if kept.size < tips_each and not kept.any(other => are_alike(picture, other, mark)) {
      kept.push(mark)
    }
  }

  kept
}

spec fn is_ranked(marks: [Mark]) -> Bool {
  every i in 0..marks.size {
    every j in 0..i {
      marks[j].gain >= marks[i].gain and marks[j].pixel != marks[i].pixel
    }
  }
}

// The leak that a mark's tip tells of, which speaks for its player if either one does.
fn main_leak(picture: Picture, mark: Mark) -> Leak {
  mark.leaks.first_where(leak => speaks_for(picture, leak) == mark.player) else mark.leaks[0]
}

// Among equal gains, a leak that speaks for its player comes first, and then one of Red's paint.
fn rank(picture: Picture, mark: Mark) -> (Int, Bool, Int) {
  leak = main_leak(picture, mark)
  (-mark.gain, speaks_for(picture, leak) != mark.player, Int(leak.paint))
}

// One of the two opens or shuts the area that the other's tip tells of.
fn are_alike(picture: Picture, a: Mark, b: Mark) -> Bool {
  a.leaks.any(leak => is_same_area(leak, main_leak(picture, b)))
    or b.leaks.any(leak => is_same_area(leak, main_leak(picture, a)))
}

// The pixels along a narrow passage each cut off a slightly different area, so those count as one.
fn is_same_area(a: Leak, b: Leak) -> Bool {
  if a.paint != b.paint { return false }
  shared = a.area.count(pixel => b.area.has(pixel))
  4 * shared >= 3 * max(a.area.size, b.area.size)
}
