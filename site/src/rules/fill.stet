// The race between a picture's two paints, from its first tick to its last.
import ./drops { Drops, has_spread, never_crosses_ink, obeys_adjacency, starts_at }
import ./flood { pour }
import ./grid { Paint, Pixel, pixel_count }
import ./picture { Picture }

pub type Fill { pub readonly drops: Drops, pub readonly last_tick: Int }
  claim every pixel: Pixel {
    if @drops[pixel] is some(drop) { drop.tick <= @last_tick }
  }

pub fn Fill.of(picture: Picture) -> Fill {
  spec buckets = [picture.bucket(:red), picture.bucket(:blue)]
  claim never_crosses_ink(picture.drawing, result.drops)
  claim starts_at(buckets, result.drops) and obeys_adjacency(buckets, result.drops)
  claim every pixel: Pixel { has_spread(picture.drawing, result.drops, pixel) }

  drops = pour(picture.drawing, [picture.bucket(:red), picture.bucket(:blue)])
  var last_tick = 0
  for pixel in 0..pixel_count {
    if drops[pixel] is some(drop) { last_tick = max(last_tick, drop.tick) }
  }

  Fill { drops, last_tick }
}

// Who ends up with the pixel, which is what the preview shows.
pub fn Fill.owner(self, pixel: Pixel) -> Paint? { @drops[pixel]?.paint }

// Who has the pixel partway through the race.
pub fn Fill.owner_at(self, pixel: Pixel, tick: Int) -> Paint? {
  // A pixel never changes hands, and the race ends on the preview.
  claim result is none or result == @owner(pixel)
  claim if tick >= @last_tick { result == @owner(pixel) }

  drop = try @drops[pixel]
  if drop.tick <= tick { drop.paint } else { none }
}

pub data Score { red: Size, blue: Size }

pub fn Score.of(self, paint: Paint) -> Size {
  if paint == :red { @red } else { @blue }
}

pub fn Score.lead(self, paint: Paint) -> Int { Int(@of(paint)) - @of(paint.other()) }

// Returns none for a draw.
pub fn Score.winner(self) -> Paint? {
  if @red == @blue { none } else if @red > @blue { :red } else { :blue }
}

pub fn Fill.score_at(self, tick: Int) -> Score {
  claim result.red == range_list(0, pixel_count).count(pixel => @owner_at(pixel, tick) == Paint.red)
  claim result.blue
    == range_list(0, pixel_count).count(pixel => @owner_at(pixel, tick) == Paint.blue)

  // No pixel is counted for both.
  claim result.red + result.blue <= pixel_count

  var score = Score { red: 0, blue: 0 }
  for pixel in 0..pixel_count {
    match @owner_at(pixel, tick) {
      some(:red) => score.red += 1
      some(:blue) => score.blue += 1
      none => continue
    }
  }

  score
}

pub fn Fill.score(self) -> Score { @score_at(@last_tick) }
