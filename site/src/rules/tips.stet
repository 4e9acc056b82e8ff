// Picks out the leaks that are worth a player's attention.
import ./fill { Fill }
import ./grid { Paint }
import ./leaks { Leak }
import ./picture { Picture }
import ./survey { Survey, gain_of, least_gain }

const tips_each = 3

// A leak, the player whom it helps, and how much it would add to their lead.
pub data Tip { leak: Leak, player: Paint, gain: Int }

// Erasing a leak helps its paint, and drawing one helps the other.
fn beneficiary(picture: Picture, leak: Leak) -> Paint {
  if picture.drawing[leak.pixel] { leak.paint } else { leak.paint.other() }
}

// The player's best few leaks. Every pixel of a thin wall opens the same area, so only the one that
// gains most is kept.
pub fn best_tips(survey: Survey, player: Paint) -> List<Tip> {
  // Each tip is one of the marked leaks, and gains the player what it says.
  claim every tip in result {
    any mark in survey.marks { mark.leaks.has(tip.leak) }
  }

  claim every tip in result {
    tip.player == player
      and tip.gain == gain_of(survey.picture, tip.leak.pixel, player)
      and tip.gain >= least_gain
  }

  // No marked pixel would gain the player more than the first tip says.
  claim every mark in survey.marks {
    gain = gain_of(survey.picture, mark.pixel, player)
    gain < least_gain or (not result.is_empty() and gain <= result[0].gain)
  }

  // The best come first, and no pixel comes twice.
  claim result.size <= tips_each
  claim every i in 0..result.size {
    every j in 0..i {
      result[j].gain >= result[i].gain and result[j].leak.pixel != result[i].leak.pixel
    }
  }

  picture = survey.picture
  lead = Fill.of(picture).score().lead(player)
  var tips = List<Tip>()
  for leak in survey.marks.flat_map(mark => mark.leaks) {
    if beneficiary(picture, leak) != player { continue }
    gain = Fill.of(picture.with_flip(leak.pixel)).score().lead(player) - lead
    if gain > 0 { tips.push(Tip { leak, player, gain }) }
  }

  var kept = List<Tip>()
  for tip in tips.sorted_by(tip => -tip.gain) {
    is_new = not kept.any(other => is_same_area(other.leak, tip.leak))
    if is_new and kept.size < tips_each { kept.push(tip) }
  }

  kept
}

// The pixels along a narrow passage each cut off a slightly different area, so those count as one.
fn is_same_area(a: Leak, b: Leak) -> Bool {
  shared = a.area.count(pixel => b.area.has(pixel))
  a.paint == b.paint and 4 * shared >= 3 * max(a.area.size, b.area.size)
}
