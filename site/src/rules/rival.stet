// The computer's choice of pixel. It thinks a little at a time, so that the page stays lively.
import ./duel { Duel }
import ./fill { Fill }
import ./grid { Paint, Pixel, neighbors, pixel_count }

pub table Level | title: Str {
  doodler       | "Doodler"
  inker         | "Inker"
  master        | "Master"
}

const shortlist_size = 10

// An edit, and how far ahead it would leave the player who makes it.
pub data Option { pixel: Pixel, lead: Int }

// The edits that are worth a look, with the best first. There's always one until the duel is over.
pub fn options(duel: Duel) -> List<Option> {
  paint = duel.turn() else return []
  fill = Fill.of(duel.picture)
  var found = List<Option>()
  for pixel in 0..pixel_count {
    if duel.refusal(pixel) is not none { continue }
    if found.is_empty() or could_matter(duel, fill, pixel) {
      found.push(Option { pixel, lead: Fill.of(duel.picture.with_flip(pixel)).score().lead(paint) })
    }
  }

  found.sorted_by(option => -option.lead)
}

// Paint flows around a lone dot, and never finds a hole that it doesn't touch.
fn could_matter(duel: Duel, fill: Fill, pixel: Pixel) -> Bool {
  around = neighbors(:blue, pixel)
  if duel.picture.drawing[pixel] { return around.any(next => fill.owner(next) is not none) }
  fill.owner(pixel) is not none and around.any(next => duel.picture.drawing[next])
}

// The best few options. Those with the same lead are mostly along one wall, so one stands for all.
fn shortlist(duel: Duel) -> List<Pixel> {
  var kept = List<Option>()
  for option in options(duel) {
    if kept.size < shortlist_size and kept.last()?.lead != option.lead { kept.push(option) }
  }

  kept.map(option => option.pixel)
}

// How the duel might go on after an edit.
data Future { pixel: Pixel, duel: Duel }

pub type Thought { paint: Paint, futures: List<Future> }

// The Doodler takes any fair edit, as `luck` has it, and the Inker takes the one that gains most
// now. The Master plays each of the best few out to the end, as if both players were Inkers.
pub fn Thought.new(duel: Duel, level: Level, luck: Size) -> Thought {
  paint = duel.turn() else return Thought { paint: :red, futures: [] }
  best = shortlist(duel)
  pixels: List<Pixel> = match level {
    :doodler => [best[luck % best.size]]
    :inker => [best[0]]
    :master => best
  }

  Thought { paint, futures: pixels.map(pixel => Future { pixel, duel: after(duel, pixel) }) }
}

fn after(take duel: Duel, pixel: Pixel) -> Duel {
  if not duel.play(pixel) { panic("the rival chose a pixel that can't be changed") }
  duel
}

pub fn Thought.is_done(self) -> Bool {
  @futures.size <= 1 or @futures.all(future => future.duel.is_over())
}

// Looks one edit further ahead in one future.
pub fn Thought.go_on(edit self) {
  index = @futures.find_where(future => not future.duel.is_over()) else return
  edit future = @futures[index]
  future.duel = after(future.duel, options(future.duel)[0].pixel)
}

// Returns none if the duel was already over.
pub fn Thought.choice(self) -> Pixel? {
  @futures.min_by(future => -Fill.of(future.duel.picture).score().lead(@paint))?.pixel
}
