// The computer's choice of pixel. It thinks a little at a time, so that the page stays lively.
import ./duel { Duel }
import ./fill { Fill }
import ./grid { Paint, Pixel, neighbors, pixel_count }

// A rival looks at your best answers to its `shortlist` of best edits. One that's `careless` takes
// any from its shortlist instead.
pub table Level | title: Str | shortlist: Int | is_careless: Bool {
  doodler       | "Doodler"  | 12             | true
  inker         | "Inker"    | 1              | false
  master        | "Master"   | 12             | false
}

// An edit, and how far ahead it would leave the player who makes it.
pub data Option { pixel: Pixel, lead: Int }

// The edits that are worth a look, with the best first. There's always one until the duel is over.
pub fn options(duel: Duel) -> List<Option> {
  paint = duel.turn() else return []
  fill = Fill.of(duel.picture)
  var found = List<Option>()
  for pixel in 0..pixel_count {
    if duel.refusal(pixel) is not none { continue }
    if found.is_empty() or could_matter(duel, fill, pixel) {
      found.push(Option { pixel, lead: Fill.of(duel.picture.with_flip(pixel)).score().lead(paint) })
    }
  }

  found.sorted_by(option => -option.lead)
}

// Paint flows around a lone dot, and never finds a hole that it doesn't touch.
fn could_matter(duel: Duel, fill: Fill, pixel: Pixel) -> Bool {
  around = neighbors(:blue, pixel)
  if duel.picture.drawing[pixel] { return around.any(next => fill.owner(next) is not none) }
  fill.owner(pixel) is not none and around.any(next => duel.picture.drawing[next])
}

pub type Thought { duel: Duel, unchecked: List<Option>, checked: List<Option> }

// `luck` is any number, which settles a careless rival's choice.
pub fn Thought.new(duel: Duel, level: Level, luck: Size) -> Thought {
  var shortlist = options(duel)
  shortlist.truncate(level.shortlist)
  if level.is_careless and not shortlist.is_empty() {
    shortlist = [shortlist[luck % shortlist.size]]
  }

  if shortlist.size == 1 { return Thought { duel, unchecked: [], checked: shortlist } }
  Thought { duel, unchecked: shortlist.reversed(), checked: [] }
}

pub fn Thought.is_done(self) -> Bool { @unchecked.is_empty() }

// Works out where one more edit would stand after the best answer to it.
pub fn Thought.go_on(edit self) {
  option = @unchecked.pop() else return
  var next = copy @duel
  _ = next.play(option.pixel)
  lead = options(next).first().map(answer => -answer.lead) else option.lead
  @checked.push(Option { pixel: option.pixel, lead })
}

pub fn Thought.choice(self) -> Pixel? { @checked.min_by(option => -option.lead)?.pixel }
