// The marks on a picture's leaks, and whom each one's edit would help.
import ./duel { Duel }
import ./fill { Fill, gain_of }
import ./grid { Paint, Pixel, pixel_count }
import ./leaks { Leak, is_real }
import ./picture { Picture }

// Almost any edit wins or loses its own pixel, so it takes more than that to help a player.
pub const least_gain = 2

// A pixel that's a leak for one paint or for both. A neutral mark has no player, and `gain` is
// what its edit would add to one side's lead.
pub data Mark { pixel: Pixel, leaks: List<Leak>, player: Paint?, gain: Int }

pub type Survey { pub readonly picture: Picture, pub readonly marks: List<Mark> }
  // Each mark is on a real leak.
  claim every mark in @marks {
    not mark.leaks.is_empty()
      and every leak in mark.leaks { leak.pixel == mark.pixel and is_real(@picture, leak) }
  }
  // A mark is a player's exactly when that player would gain by its edit.
  claim every mark in @marks {
    every player: Paint {
      (mark.player == player) == (gain_of(@picture, mark.pixel, player) >= least_gain)
    }
  }
  claim every mark in @marks {
    if mark.player is some(player) { mark.gain == gain_of(@picture, mark.pixel, player) }
  }
  // No pixel has two marks.
  claim every i in 0..@marks.size {
    every j in 0..i { @marks[j].pixel != @marks[i].pixel }
  }

pub fn Survey.of(duel: Duel) -> Survey {
  claim result.picture == duel.picture
  claim every mark in result.marks { not duel.is_fixed(mark.pixel) }
  claim every leak in duel.leaks() {
    any mark in result.marks { mark.leaks.has(leak) }
  }

  // No leak that a player could use is left without a mark.
  claim every leak: Leak {
    if is_real(duel.picture, leak) and not duel.is_fixed(leak.pixel) {
      any mark in result.marks { mark.leaks.has(leak) }
    }
  }

  found = duel.leaks()
  lead = Fill.of(duel.picture).score().lead(:red)
  var marks = List<Mark>()
  for pixel in 0..pixel_count {
    invariant every mark in marks { mark.pixel < pixel }
    invariant every leak in found {
      if leak.pixel < pixel {
        any mark in marks { mark.leaks.has(leak) }
      }
    }

    leaks = found.filter(leak => leak.pixel == pixel)
    if leaks.is_empty() { continue }

    // What one player gains, the other loses.
    swing = Fill.of(duel.picture.with_flip(pixel)).score().lead(:red) - lead
    player: Paint? = if swing.abs() < least_gain { none } else if swing > 0 { :red } else { :blue }
    marks.push(Mark { pixel, leaks, player, gain: swing.abs() })
  }

  Survey { picture: duel.picture, marks }
}
