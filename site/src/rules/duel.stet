// The players' turns. Each one changes a single pixel, which then stays as it is.
//
// The eight pixels around it are fixed too. Otherwise any hole could be plugged from beside it, so
// each edit would cancel the one before, and whoever went last would nearly always win.
import ./grid { Paint, Pixel, at, column, distance, flipped, row, side }
import ./leaks { Leak, find_leaks, is_real }
import ./picture { Picture }

part duel_proof

pub const edits_each = 5
pub const edit_count = 2 * edits_each

pub type Duel {
  pub readonly start: Picture,
  pub readonly picture: Picture,
  pub readonly edits: List<Pixel>,
}
  claim @edits.size <= edit_count
  // No edit is on or beside another, and the picture differs from its start at just the edited
  // pixels.
  claim every i in 0..@edits.size {
    every j in 0..i { distance(@edits[i], @edits[j]) > 1 }
  }
  claim every pixel: Pixel {
    (@picture.drawing[pixel] != @start.drawing[pixel]) == @edits.has(pixel)
  }
  claim @picture.red == @start.red
    and @picture.blue == @start.blue
    and @picture.delay == @start.delay

pub type Refusal = over | fixed | pad

pub fn Duel.new(picture: Picture) -> Duel {
  claim result.start == picture and result.picture == picture and result.edits.is_empty()

  Duel { start: picture, picture, edits: [] }
}

// Whose edit the one at this position is.
pub fn author(position: Size) -> Paint {
  if position % 2 == 0 { :red } else { :blue }
}

pub fn Duel.is_over(self) -> Bool { @edits.size == edit_count }

pub fn Duel.is_unfinished(self) -> Bool {
  claim result == (1 <= @edits.size < edit_count)

  not @edits.is_empty() and not @is_over()
}

// Returns none after the last edit.
pub fn Duel.turn(self) -> Paint? {
  // Red edits first, and Blue last.
  claim if @edits.is_empty() { result == Paint.red }
  claim if @edits.size == edit_count - 1 { result == Paint.blue }
  claim (result is none) == (@edits.size == edit_count)

  if @is_over() { none } else { author(@edits.size) }
}

pub fn Duel.edits_left(self, paint: Paint) -> Int {
  claim if @edits.is_empty() { result == edits_each }
  claim if @is_over() { result == 0 }

  made = if paint == author(0) { (@edits.size + 1) / 2 } else { @edits.size / 2 }
  edits_each - made
}

pub fn Duel.is_fixed(self, pixel: Pixel) -> Bool {
  claim result == any edited in @edits { distance(edited, pixel) <= 1 }

  @edits.any(edited => distance(edited, pixel) <= 1)
}

// Why the pixel can't be changed, or none if it can.
pub fn Duel.refusal(self, pixel: Pixel) -> Refusal? {
  claim (result is none)
    == (@edits.size < edit_count and not @is_fixed(pixel) and not @picture.is_pad(pixel))

  if @is_over() { return :over }
  if @is_fixed(pixel) { return :fixed }
  if @picture.is_pad(pixel) { return :pad }
  none
}

// Draws or erases the pixel for the player whose turn it is. Returns false if that's refused.
pub fn Duel.play(edit self, pixel: Pixel) -> Bool {
  claim result
    == old (@edits.size < edit_count and not @is_fixed(pixel) and not @picture.is_pad(pixel))
  claim if result {
    @edits == old @edits + [pixel] and @start == old @start
  } else {
    identical(self, old self)
  }

  // The edit is the one that was previewed.
  claim if result { @picture.drawing == flipped(old @picture.drawing, pixel) }
  claim if result { @turn() != old @turn() }

  // It uses up one of its own player's edits.
  claim every paint: Paint {
    @edits_left(paint)
      == (old self).edits_left(paint) - if result and old @turn() == paint { 1 } else { 0 }
  }

  if @refusal(pixel) is not none { return false }
  @picture = @picture.with_flip(pixel)
  @edits.push(pixel)
  true
}

// The duel that these edits make. Returns none if any of them is refused.
pub fn replay(start: Picture, edits: [Pixel]) -> Duel? {
  claim if result is some(duel) { duel.start == start and duel.edits == edits }
  claim every played: Duel {
    if played.start == start and played.edits == edits { result == played }
  }

  claim never panics

  var duel = Duel(start)
  for done, pixel in edits {
    invariant duel.start == start and duel.edits == edits[..done]

    if not duel.play(pixel) { return none }
  }

  duel
}

// The leaks that a player could still use, for both paints.
pub fn Duel.leaks(self) -> List<Leak> {
  claim every leak in result { is_real(@picture, leak) and not @is_fixed(leak.pixel) }
  claim every leak: Leak {
    if is_real(@picture, leak) and not @is_fixed(leak.pixel) { result.has(leak) }
  }

  var found = find_leaks(@picture, :red) + find_leaks(@picture, :blue)
  found.retain(leak => not @is_fixed(leak.pixel))
  found
}
