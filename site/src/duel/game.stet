// The duel that's being played, and the pixel that's being aimed at.
import ../rules/duel { Duel }
import ../rules/fill { Fill }
import ../rules/gallery { Exhibit }
import ../rules/grid { Paint, Pixel }
import ../rules/leaks { Leak }
import ../rules/picture { Picture }
import ../rules/recap { recap }
import ../rules/tips { best_tips }

pub var duel = Duel(Exhibit.cottage.picture())
pub var aim: Pixel? = none
pub var shows_leaks = true

pub live fill = Fill.of(@duel.picture)
pub live moves = recap(@duel)
pub live leaks: List<Leak> = if @shows_leaks and not @duel.is_over() { @duel.leaks() } else { [] }
pub live tips = Paint.all.flat_map(player => best_tips(@duel.picture, @leaks, player))

// The picture as it would be after the edit that's being aimed, if that's allowed.
pub live trial = if @aim is some(pixel) and @duel.refusal(pixel) is none {
  some(@duel.picture.with_flip(pixel))
} else {
  none
}

pub live trial_fill = @trial.map(picture => Fill.of(picture)) else @fill

pub fn begin(picture: Picture) {
  @duel = Duel(picture)
  @aim = none
}

pub fn show_leaks(is_on: Bool) { @shows_leaks = is_on }

pub fn aim_at(pixel: Pixel?) {
  @aim = if @duel.is_over() { none } else { pixel }
}

pub fn play_aimed() {
  pixel = @aim else return
  if @duel.play(pixel) { @aim = none }
}
