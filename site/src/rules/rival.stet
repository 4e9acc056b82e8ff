// The computer's choice of pixel. It thinks a little at a time, so that the page stays lively.
import ./duel { Duel, edit_count, has_an_edit_until_over }
import ./fill { Fill }
import ./grid { Paint, Pixel, neighbors, pixel_count }
import ./search { Search, is_best }

pub table Level | title: Str {
  doodler       | "Doodler"
  inker         | "Inker"
  master        | "Master"
}

const shortlist_size = 10

// However the computer thinks, it has finished after this many steps.
const most_steps = 90

// An edit, and how far ahead it would leave the player who makes it.
pub data Option { pixel: Pixel, lead: Int }

// The edits that are worth a look, with the best first. There's always one until the duel is over.
pub fn options(duel: Duel) -> List<Option> {
  claim every option in result { duel.refusal(option.pixel) is none }
  claim result.is_empty() == duel.is_over()

  paint = duel.turn() else return []
  proof has_an_edit_until_over(duel)
  fill = Fill.of(duel.picture)
  var found = List<Option>()
  for pixel in 0..pixel_count {
    // The first allowed edit is always taken, promising or not, so there's at least one.
    invariant not found.is_empty()
      or every past: Pixel { past >= pixel or duel.refusal(past) is not none }

    if duel.refusal(pixel) is not none { continue }
    if found.is_empty() or is_promising(duel, fill, pixel) {
      found.push(Option { pixel, lead: Fill.of(duel.picture.with_flip(pixel)).score().lead(paint) })
    }
  }

  found.sorted_by(option => -option.lead)
}

// A quick guess, which leaves out lone dots. Those seldom gain much, but can, so the best edit
// takes a Search.
fn is_promising(duel: Duel, fill: Fill, pixel: Pixel) -> Bool {
  around = neighbors(:blue, pixel)
  if duel.picture.drawing[pixel] { return around.any(next => fill.owner(next) is not none) }
  fill.owner(pixel) is not none and around.any(next => duel.picture.drawing[next])
}

// The best few options. Those with the same lead are mostly along one wall, so one stands for all.
fn shortlist(duel: Duel) -> List<Pixel> {
  claim every pixel in result { duel.refusal(pixel) is none }
  claim result.is_empty() == duel.is_over() and result.size <= shortlist_size

  var kept = List<Option>()
  for done, option in options(duel) {
    // The best option is always kept.
    invariant kept.is_empty() == (done == 0)

    if kept.size < shortlist_size and kept.last()?.lead != option.lead { kept.push(option) }
  }

  kept.map(option => option.pixel)
}

// How the duel might go on after an edit.
data Future { pixel: Pixel, duel: Duel }

pub type Thought { paint: Paint, futures: List<Future> = [], search: Search? = none }

// The Inker takes the edit that gains most now, and so does the Master when no other will follow.
// Until then the Master plays each of the best few out to the end, with both players taking their
// first option. The Doodler takes any fair edit, as `luck` has it.
pub fn Thought.new(duel: Duel, level: Level, luck: Size) -> Thought {
  claim if level == :inker or (level == :master and duel.edits.size == edit_count - 1) {
    duel.is_over() or result.seeks_best(duel)
  }

  claim result.is_about(duel) and result.steps_left() <= most_steps

  paint = duel.turn() else return Thought { paint: :red }
  is_last_edit = duel.edits.size == edit_count - 1
  if level == :inker or (level == :master and is_last_edit) {
    return Thought { paint, search: Search.of(duel) }
  }

  best = shortlist(duel)
  pixels: List<Pixel> = if level == :doodler { [best[luck % best.size]] } else { best }
  Thought { paint, futures: pixels.map(pixel => Future { pixel, duel: after(duel, pixel) }) }
}

spec fn Thought.seeks_best(self, duel: Duel) -> Bool {
  @search is some(search) and identical(search.duel, duel)
}

// It only weighs edits that this duel allows, and has one to weigh unless the duel is over.
spec fn Thought.is_about(self, duel: Duel) -> Bool {
  if @search is not none { return @seeks_best(duel) }
  @futures.is_empty() == duel.is_over()
    and every future in @futures { duel.refusal(future.pixel) is none }
}

spec fn Thought.steps_left(self) -> Int {
  if @search is some(search) { return search.steps_left() }
  @futures.sum(future => edit_count - future.duel.edits.size)
}

fn after(take duel: Duel, pixel: Pixel) -> Duel {
  claim result.edits.size == old duel.edits.size + 1

  if not duel.play(pixel) { panic("the rival chose a pixel that can't be changed") }
  duel
}

pub fn Thought.is_done(self) -> Bool {
  claim result or @steps_left() > 0

  if @search is some(search) { return search.is_done() }
  @futures.size <= 1 or @futures.all(future => future.duel.is_over())
}

// Tries a few more pixels, or looks one edit further ahead in one future.
pub fn Thought.go_on(edit self) {
  claim if old @search is some(search) { @seeks_best(search.duel) }
  claim every duel: Duel {
    if (old self).is_about(duel) { @is_about(duel) }
  }

  claim old @is_done() or @steps_left() == old @steps_left() - 1

  if edit @search is some(search) { return search.go_on() }
  index = @futures.find_where(future => not future.duel.is_over()) else return
  edit future = @futures[index]
  future.duel = after(future.duel, options(future.duel)[0].pixel)
}

// Returns none if the duel was already over.
pub fn Thought.choice(self) -> Pixel? {
  claim if @is_done() and @search is some(search) { is_best(search.duel, result) }
  claim if @search is none {
    if result is some(pixel) {
      any future in @futures { future.pixel == pixel }
    } else {
      @futures.is_empty()
    }
  }

  if @search is some(search) { return search.best() }
  @futures.min_by(future => -Fill.of(future.duel.picture).score().lead(@paint))?.pixel
}

// A whole thought, from start to finish. The page takes the same steps, with a pause before each.
pub fn decide(duel: Duel, level: Level, luck: Size = 0) -> Pixel? {
  // The computer always finishes, and has an allowed edit unless the duel is over.
  claim terminates
  claim never panics
  claim if result is some(pixel) { duel.refusal(pixel) is none } else { duel.is_over() }
  claim if level == :inker or (level == :master and duel.edits.size == edit_count - 1) {
    is_best(duel, result)
  }

  var thought = Thought(duel, level, luck)
  spec seeks_best = thought.seeks_best(duel)
  while not thought.is_done() {
    invariant thought.is_about(duel) and (thought.seeks_best(duel) or not seeks_best)
    decreases thought.steps_left()

    thought.go_on()
  }

  proof has_an_edit_until_over(duel)
  thought.choice()
}
