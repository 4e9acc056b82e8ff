// The duel that's shown, and the pixel that's being aimed at.
import ../rules/fill { Fill }
import ../rules/grid { Paint, Pixel }
import ../rules/picture { Picture }
import ../rules/recap { recap }
import ../rules/survey { Mark, Survey }
import ../rules/tips { Tip, best_tips }
import ./home
import ./seats { Seats }

pub live duel = home.duel
pub live seats = home.seats
pub live is_persons_turn = home.is_persons_turn

var persons_aim: Pixel? = none
pub live aim = if @is_persons_turn { @persons_aim } else { home.computers_aim }
pub var shows_leaks = true

pub live fill = Fill.of(@duel.picture)
pub live moves = recap(@duel)
live survey = if @shows_leaks and not @duel.is_over() { some(Survey.of(@duel)) } else { none }
pub live marks: List<Mark> = @survey?.marks else []

pub live tips: List<Tip> =
  @survey.map(survey => Paint.all.flat_map(player => best_tips(survey, player))) else []

// The picture as it would be after the edit that's being aimed, if that's allowed.
pub live trial = if @aim is some(pixel) and @duel.refusal(pixel) is none {
  some(@duel.picture.with_flip(pixel))
} else {
  none
}

pub live trial_fill = @trial.map(picture => Fill.of(picture)) else @fill

pub fn begin(picture: Picture, seats: Seats) {
  @persons_aim = none
  home.begin(picture, seats)
}

pub fn show_leaks(is_on: Bool) { @shows_leaks = is_on }

pub fn aim_at(pixel: Pixel?) {
  if @is_persons_turn { @persons_aim = pixel }
}

pub fn play_aimed() {
  if @is_persons_turn and @trial is not none and @persons_aim.take() is some(pixel) {
    home.play(pixel)
  }
}
