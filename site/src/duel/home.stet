// The Duel screen's duel, which is played against a computer or by two people at this screen.
import browser
import storage
import ../by_link/shelf
import ../rules/duel { Duel }
import ../rules/gallery { Exhibit }
import ../rules/grid { Pixel }
import ../rules/rival { Thought }
import ./saved { SavedDuel, save_to_open }
import ./seats { Seats }

// Each tab keeps its own duel, and the browser keeps the one that was played last.
live own = storage.slot("own_duel", SavedDuel {}, area: :session)
live latest = storage.slot("duel", SavedDuel {})
live resumed = save_to_open(@own.found, @latest.found)

pub var duel = @resumed?.resume() else Duel(Exhibit.cottage.picture())
pub var seats = @resumed?.seats else Seats {}
pub var computers_aim: Pixel? = none

// The computer whose turn it is, if it's a computer's.
live computer = if @duel.turn() is some(paint) { @seats.computer(paint) } else { none }
pub live is_persons_turn = not @duel.is_over() and @computer is none

// Whether a new duel would end an unfinished one: this tab's, or the one that new tabs open.
pub fn has_unfinished() -> Bool { @duel.is_unfinished() or is_another_unfinished() }

fn is_another_unfinished() -> Bool {
  @latest.found?.resume() is some(other) and other != @duel and other.is_unfinished()
}

// The duel may already have edits.
pub fn begin(duel: Duel, seats: Seats) {
  @duel = duel
  @seats = seats
  move_on()
}

pub fn play(pixel: Pixel) {
  // Even if this duel was played on from one by link, its edits stay here.
  claim shelf.save never called

  // The computer edits even while a link is asking, so only a person displaces an unfinished duel.
  is_latest = @is_persons_turn or not is_another_unfinished()
  if @duel.play(pixel) { move_on(is_latest: is_latest) }
}

fn move_on(is_latest: Bool = true) {
  @computers_aim = none
  save = SavedDuel.of(@duel, @seats)
  @own.set(save)
  if is_latest { @latest.set(save) }
}

// A duel that this tab has resumed is its own, even before its next edit.
task adopt_duel {
  if @resumed is some(save) { @own.set(save) }
}

// Back and Forward may bring this page back as it was left, after the tab has played on another.
task watch_history {
  window.on_pageshow(event => if event.persisted { reopen() })
}

fn reopen() {
  @own.read_again()
  @latest.read_again()
  save = save_to_open(@own.found, @latest.found) else return
  @duel = save.resume() else return
  @seats = save.seats
  @computers_aim = none
  @own.set(save)
}

// The computer aims for a moment before it edits, so that a person can see what it's about to do.
task play_for_computer {
  restart on @duel, @seats

  level = @computer else return
  await sleep(400ms)
  var thought = Thought(@duel, level, Random.below(1000))
  while not thought.is_done() {
    await sleep(1ms)
    thought.go_on()
  }

  pixel = thought.choice() else return
  @computers_aim = pixel
  await sleep(900ms)
  play(pixel)
}
