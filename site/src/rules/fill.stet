// The race between a picture's two paints, from its first tick to its last.
import ./drops { Drop, Drops, obeys_every_rule }
import ./flood { pour }
import ./grid { Paint, Pixel, pixel_count }
import ./picture { Picture }
import ./reach { can_reach, stays_in_reach }

pub type Fill { pub readonly drops: Drops, pub readonly last_tick: Int }
  claim every pixel: Pixel {
    if @drops[pixel] is some(drop) { drop.tick <= @last_tick }
  }
  // The race doesn't run on after its last drop.
  claim any pixel: Pixel { @drops[pixel] is some(drop) and drop.tick == @last_tick }

pub fn Fill.of(picture: Picture) -> Fill {
  spec buckets = [picture.bucket(:red), picture.bucket(:blue)]
  claim obeys_every_rule(picture.drawing, buckets, result.drops)

  // No paint ever turns up in a place that's sealed off from its bucket.
  claim every pixel: Pixel {
    if result.drops[pixel] is some(drop) {
      can_reach(picture.drawing, picture.bucket(drop.paint), pixel)
    }
  }

  claim terminates
  claim never panics

  drops = pour(picture.drawing, [picture.bucket(:red), picture.bucket(:blue)])
  proof stays_in_reach(picture.drawing, buckets, picture.bucket(:red), drops)
  proof stays_in_reach(picture.drawing, buckets, picture.bucket(:blue), drops)
  var last_tick = 0
  for pixel in 0..pixel_count {
    if drops[pixel] is some(drop) { last_tick = max(last_tick, drop.tick) }
  }

  Fill { drops, last_tick }
}

// Who ends up with the pixel, which is what the preview shows.
pub fn Fill.owner(self, pixel: Pixel) -> Paint? {
  claim if @drops[pixel] is some(drop) { result == drop.paint } else { result is none }

  @drops[pixel]?.paint
}

// What's on the pixel partway through the race. The canvas and the score both go by this.
pub fn Fill.drop_at(self, pixel: Pixel, tick: Int) -> Drop? {
  // A pixel never changes hands, and the race ends on the preview.
  claim result is none or result?.paint == @owner(pixel)
  claim if tick >= @last_tick { result?.paint == @owner(pixel) }

  // Paint is there from its own tick on, and never before.
  claim if @drops[pixel] is some(drop) and tick >= drop.tick {
    result == drop
  } else {
    result is none
  }

  drop = try @drops[pixel]
  if drop.tick <= tick { drop } else { none }
}

pub fn Fill.owner_at(self, pixel: Pixel, tick: Int) -> Paint? {
  claim if @drops[pixel] is some(drop) and tick >= drop.tick {
    result == drop.paint
  } else {
    result is none
  }

  @drop_at(pixel, tick)?.paint
}

pub data Score { red: Size, blue: Size }

pub fn Score.of(self, paint: Paint) -> Size {
  claim (paint == :red and result == @red) or (paint == :blue and result == @blue)

  if paint == :red { @red } else { @blue }
}

pub fn Score.lead(self, paint: Paint) -> Int {
  claim result == if paint == :red { @red - @blue } else { @blue - @red }

  Int(@of(paint)) - @of(paint.other())
}

// Returns none for a draw.
pub fn Score.winner(self) -> Paint? {
  claim every paint: Paint { (result == paint) == (@lead(paint) > 0) }
  claim (result is none) == (@red == @blue)

  if @red == @blue { none } else if @red > @blue { :red } else { :blue }
}

pub fn Fill.score_at(self, tick: Int) -> Score {
  claim result.red == range_list(0, pixel_count).count(pixel => @owner_at(pixel, tick) == Paint.red)
  claim result.blue
    == range_list(0, pixel_count).count(pixel => @owner_at(pixel, tick) == Paint.blue)

  // No pixel is counted for both.
  claim result.red + result.blue <= pixel_count

  var score = Score { red: 0, blue: 0 }
  for pixel in 0..pixel_count {
    match @owner_at(pixel, tick) {
      some(:red) => score.red += 1
      some(:blue) => score.blue += 1
      none => continue
    }
  }

  score
}

pub fn Fill.score(self) -> Score {
  claim result.red == range_list(0, pixel_count).count(pixel => @owner(pixel) == Paint.red)
  claim result.blue == range_list(0, pixel_count).count(pixel => @owner(pixel) == Paint.blue)

  @score_at(@last_tick)
}

// Whoever ends up with more pixels wins, and it's only a draw if both have as many.
pub proof fn most_pixels_win(fill: Fill) {
  spec red = range_list(0, pixel_count).count(pixel => fill.owner(pixel) == Paint.red)
  spec blue = range_list(0, pixel_count).count(pixel => fill.owner(pixel) == Paint.blue)
  claim match fill.score().winner() {
    some(:red) => red > blue
    some(:blue) => blue > red
    none => red == blue
  }
}

// What changing the pixel would add to the player's lead in the preview.
pub spec fn gain_of(picture: Picture, pixel: Pixel, player: Paint) -> Int {
  if picture.is_pad(pixel) { return 0 }
  Fill.of(picture.with_flip(pixel)).score().lead(player) - Fill.of(picture).score().lead(player)
}
