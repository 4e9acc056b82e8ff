// The duel that's shown, and the pixel that's being aimed at.
import ../by_link/shelf
import ../rules/duel { Duel }
import ../rules/fill { Fill }
import ../rules/grid { Paint, Pixel }
import ../rules/link_duel { LinkDuel }
import ../rules/picture { Picture }
import ../rules/recap { recap }
import ../rules/survey { Mark, Survey }
import ../rules/tips { Tip, best_tips }
import ../screens
import ./consent
import ./home
import ./players { Players }

// While no duel by link is shown, all that follows is about the Duel screen's.
pub live by_link: LinkDuel? = if screens.current == :by_link and screens.link_duel is some(id) {
  shelf.all.get(id)
} else {
  none
}

pub live duel = @by_link?.duel else home.duel
pub live players = @by_link.map(shown => Players.by_link(shown.side)) else Players.here(home.seats)

pub live is_persons_turn =
  @by_link.map(shown => shown.stage() == :your_turn) else home.is_persons_turn

var persons_aim: Pixel? = none

// Whether the duel has changed under the person's aim, and they haven't aimed since.
pub var is_aim_outdated = false

pub live aim = if @is_persons_turn {
  @persons_aim
} else if @by_link is none {
  home.computers_aim
} else {
  none
}

pub var shows_leaks = true

pub live fill = Fill.of(@duel.picture)
pub live moves = recap(@duel)
live survey = if @shows_leaks and not @duel.is_over() { some(Survey.of(@duel)) } else { none }
pub live marks: List<Mark> = @survey?.marks else []

pub live tips: List<Tip> =
  @survey.map(survey => Paint.all.flat_map(player => best_tips(survey, player))) else []

// The picture as it would be after the edit that's being aimed, if that's allowed.
pub live trial = if @aim is some(pixel) and @duel.refusal(pixel) is none {
  some(@duel.picture.with_flip(pixel))
} else {
  none
}

pub live trial_fill = @trial.map(picture => Fill.of(picture)) else @fill

// Starts a duel, and shows it. The caller has told the player of any unfinished duel that it ends.
pub fn begin_unasked(picture: Picture, players: Players) {
  claim if players is :by_link(_) { home.replace_unasked never called }

  @persons_aim = none
  match players {
    :here(seats) => {
      home.replace_unasked(Duel(picture), seats)
      screens.show(:duel)
    }
    :by_link(side) => if shelf.begin(picture, side) is some(id) { screens.show_by_link(id) }
  }
}

// Starts the duel that follows a finished one. A duel by link ends no other, so it never asks.
pub fn begin_or_ask(picture: Picture, players: Players) {
  if players is :here(seats) {
    consent.replace_or_ask(Duel(picture), seats)
  } else {
    begin_unasked(picture, players)
  }
}

// An aim doesn't carry over to another duel, or past an edit that another tab has made.
task drop_aim {
  restart on @by_link?.id, @duel

  if @persons_aim.take() is not none { @is_aim_outdated = true }
}

pub fn show_leaks(is_on: Bool) { @shows_leaks = is_on }

pub fn aim_at(pixel: Pixel?) {
  @is_aim_outdated = false
  if @is_persons_turn { @persons_aim = pixel }
}

pub fn play_aimed() {
  // An edit goes to one duel, and only to a duel by link while that's shown.
  claim shelf.play never called or consent.play_or_ask never called
  claim before shelf.play(seen, _) { screens.current == :by_link and @by_link == seen }

  if @is_persons_turn and @trial is not none and @persons_aim.take() is some(pixel) {
    if @by_link is some(shown) { shelf.play(shown, pixel) } else { consent.play_or_ask(pixel) }
  }
}
