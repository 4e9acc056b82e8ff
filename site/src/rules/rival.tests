import ./code { decode }
import ./doodle { doodle }
import ./duel { edit_count }
import ./fill { Score }
import ./grid { Drawing, at }
import ./picture { Picture }
import ./sketches { close_race, random_duel, sketch }

test "the Inker opens the larger of two rooms" {
  duel = Duel(sketch(["..#...#....##...", "###.R.#....##.B.", "###...#....##..."]))
  expect options(duel).first()?.lead == 13
  expect decide(duel, :inker) == at(6, 0)
}

// Plays a whole duel, and gives Red's final lead.
fn red_lead(picture: Picture, red: Level, blue: Level) -> Int {
  var duel = Duel(picture)
  while duel.turn() is some(paint) {
    pixel = decide(duel, if paint == :red { red } else { blue }, luck: 3 + duel.edits.size)
    expect duel.play(pixel else panic("there's no choice"))
  }

  expect decide(duel, red) is none
  Fill.of(duel.picture).score().lead(:red)
}

test "each level does better than the one below it" {
  set_time_limit(120s)
  picture = doodle(1)
  even = red_lead(picture, :inker, :inker)
  expect red_lead(picture, :doodler, :inker) < even < red_lead(picture, :master, :inker)
}

test "the rival has an edit to make even on a blank or a solid sheet" {
  drawing: Drawing = [each(false, true); pixel_count]
  picture = Picture.of(drawing, at(0, 0), at(27, 27), 1) else panic("refused")
  _ = red_lead(picture, :doodler, :inker)
}

test "the Inker and the Master find a last edit that wins from open paper" {
  var duel = Duel(decode(close_race) else panic("refused"))
  places = [(8, 22), (12, 18), (14, 16), (12, 13), (14, 12), (6, 22), (8, 24), (7, 11), (18, 1)]
  for (x, y) in places { expect duel.play(at(x - 1, y - 1)) }
  expect decide(duel, each(Level.inker, Level.master)) == at(13, 13)
  expect duel.play(at(13, 13)) and Fill.of(duel.picture).score() == Score { red: 242, blue: 305 }
}

// The lead that the player would have after the edit, or none if it's refused.
fn lead_if_played(take duel: Duel, pixel: Pixel) -> Int? {
  player = try duel.turn()
  if duel.play(pixel) { Fill.of(duel.picture).score().lead(player) } else { none }
}

fn best_lead(duel: Duel) -> Int? {
  List.filled_by(pixel_count, pixel => lead_if_played(duel, pixel)).filter_map(it => it).max()
}

test "no allowed edit beats the Inker's, or the Master's last of the duel" (seed: u32, edits: u8) {
  set_time_limit(120s)
  duel = random_duel(seed, edits % edit_count)
  best = best_lead(duel)
  expect lead_if_played(duel, decide(duel, :inker) else panic("there's no choice")) == best
  if duel.edits.size == edit_count - 1 {
    expect lead_if_played(duel, decide(duel, :master) else panic("there's no choice")) == best
  }
}

test "the Inker thinks a little at a time" {
  var thought = Thought(Duel(doodle(1)), :inker, 0), steps = 0
  while not thought.is_done() {
    thought.go_on()
    steps += 1
  }

  expect steps >= 7
}
