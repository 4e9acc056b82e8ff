// The duel that's being played, and the pixel that's being aimed at.
import storage
import ../rules/duel { Duel }
import ../rules/fill { Fill }
import ../rules/gallery { Exhibit }
import ../rules/grid { Paint, Pixel }
import ../rules/picture { Picture }
import ../rules/recap { recap }
import ../rules/rival { Thought }
import ../rules/survey { Mark, Survey }
import ../rules/tips { Tip, best_tips }
import ./saved { SavedDuel, save_to_open }
import ./seats { Seats }

// Each tab keeps its own duel, and the browser keeps the one that was played last.
live own = storage.slot("own_duel", SavedDuel {}, area: :session)
live latest = storage.slot("duel", SavedDuel {})
live resumed = save_to_open(@own.found, @latest.found)

pub var duel = @resumed?.resume() else Duel(Exhibit.cottage.picture())
pub var seats = @resumed?.seats else Seats {}
pub var aim: Pixel? = none
pub var shows_leaks = true

// The computer whose turn it is, if it's a computer's.
live computer = if @duel.turn() is some(paint) { @seats.computer(paint) } else { none }
pub live is_persons_turn = not @duel.is_over() and @computer is none

pub live fill = Fill.of(@duel.picture)
pub live moves = recap(@duel)
live survey = if @shows_leaks and not @duel.is_over() { some(Survey.of(@duel)) } else { none }
pub live marks: List<Mark> = @survey?.marks else []

pub live tips: List<Tip> =
  @survey.map(survey => Paint.all.flat_map(player => best_tips(survey, player))) else []

// The picture as it would be after the edit that's being aimed, if that's allowed.
pub live trial = if @aim is some(pixel) and @duel.refusal(pixel) is none {
  some(@duel.picture.with_flip(pixel))
} else {
  none
}

pub live trial_fill = @trial.map(picture => Fill.of(picture)) else @fill

// Whether a new duel would end an unfinished one: this tab's, or the one that new tabs open.
pub fn has_unfinished() -> Bool { @duel.is_unfinished() or is_another_unfinished() }

fn is_another_unfinished() -> Bool {
  @latest.found?.resume() is some(other) and other != @duel and other.is_unfinished()
}

pub fn begin(picture: Picture, seats: Seats) {
  @duel = Duel(picture)
  @seats = seats
  move_on()
}

pub fn show_leaks(is_on: Bool) { @shows_leaks = is_on }

pub fn aim_at(pixel: Pixel?) {
  if @is_persons_turn { @aim = pixel }
}

pub fn play_aimed() {
  if @is_persons_turn and @aim is some(pixel) { play(pixel) }
}

fn play(pixel: Pixel) {
  // The computer edits even while a link is asking, so only a person displaces an unfinished duel.
  is_latest = @is_persons_turn or not is_another_unfinished()
  if @duel.play(pixel) { move_on(is_latest: is_latest) }
}

fn move_on(is_latest: Bool = true) {
  @aim = none
  save = SavedDuel.of(@duel, @seats)
  @own.set(save)
  if is_latest { @latest.set(save) }
}

// A duel that this tab has resumed is its own, even before its next edit.
task adopt_duel {
  if @resumed is some(save) { @own.set(save) }
}

// The computer aims for a moment before it edits, so that a person can see what it's about to do.
task play_for_computer {
  restart on @duel, @seats

  level = @computer else return
  await sleep(400ms)
  var thought = Thought(@duel, level, Random.below(1000))
  while not thought.is_done() {
    await sleep(1ms)
    thought.go_on()
  }

  pixel = thought.choice() else return
  @aim = pixel
  await sleep(900ms)
  play(pixel)
}
