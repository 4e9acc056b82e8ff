// Finding the single pixels that connect large areas.
import ./drops { Bucket }
import ./grid { Drawing, Paint, Pixel, column, find, flipped, neighbors, pixel_count, row, touches }
import ./picture { Picture }
import ./reach { Area, can_reach, holds_in, is_reach, reach }

part leaks_proof

// An area has to have this many pixels to count as large.
pub const large_area = 12

// Changing `pixel` would join `area` to what a paint's bucket can reach, or cut it off.
pub data Leak { pixel: Pixel, paint: Paint, area: List<Pixel> }

// The area is large, and is exactly the other pixels whose reachability the change would reverse.
pub spec fn is_real(picture: Picture, leak: Leak) -> Bool {
  not picture.is_pad(leak.pixel)
    and leak.area.size >= large_area
    and (every i in 1..leak.area.size { leak.area[i - 1] < leak.area[i] })
    and every pixel: Pixel {
      leak.area.has(pixel)
        == (pixel != leak.pixel and is_reversed(picture, leak.paint, leak.pixel, pixel))
    }
}

pub spec fn is_reversed(picture: Picture, paint: Paint, edited: Pixel, pixel: Pixel) -> Bool {
  bucket = picture.bucket(paint)
  can_reach(picture.drawing, bucket, pixel)
    != can_reach(flipped(picture.drawing, edited), bucket, pixel)
}

// A quick look at each pixel's neighbors picks out the suspects, and a flood of the changed picture
// decides.
pub fn find_leaks(picture: Picture, paint: Paint) -> List<Leak> {
  claim every leak in result { is_real(picture, leak) and leak.paint == paint }

  // None is missed.
  claim every leak: Leak {
    if is_real(picture, leak) and leak.paint == paint { result.has(leak) }
  }

  reached = reach(picture.drawing, picture.bucket(paint))
  var leaks = List<Leak>()
  for pixel in 0..pixel_count {
    invariant every leak: Leak {
      if is_real(picture, leak) and leak.paint == paint and leak.pixel < pixel { leaks.has(leak) }
    }

    if picture.is_pad(pixel) { continue }
    if not is_suspect(picture.drawing, paint, reached, pixel) {
      proof clears_the_rest(picture, paint, reached, pixel)
      continue
    }

    after = reach(flipped(picture.drawing, pixel), picture.bucket(paint))
    area = differences(reached, after, pixel)
    proof has_one_area(picture, paint, pixel, area)
    if area.size >= large_area { leaks.push(Leak { pixel, paint, area }) }
  }

  leaks
}

fn differences(before: Area, after: Area, edited: Pixel) -> List<Pixel> {
  claim every pixel: Pixel {
    result.has(pixel) == (pixel != edited and before[pixel] != after[pixel])
  }

  claim every i in 1..result.size { result[i - 1] < result[i] }

  var found = List<Pixel>()
  for pixel in 0..pixel_count {
    if pixel != edited and before[pixel] != after[pixel] { found.push(pixel) }
  }

  found
}

// Ink is a suspect if it lies between the paint and somewhere dry. A clear pixel is one if the
// paint might need it to get from one of its sides to another.
fn is_suspect(drawing: Drawing, paint: Paint, reached: Area, pixel: Pixel) -> Bool {
  if not drawing[pixel] { return reached[pixel] and walls_around(drawing, pixel) >= 2 }
  around = neighbors(paint, pixel)
  around.any(next => reached[next]) and around.any(next => not reached[next] and not drawing[next])
}

// The steps to a pixel's eight neighbors, in order around it.
const ring = [(-1, -1), (0, -1), (1, -1), (1, 0), (1, 1), (0, 1), (-1, 1), (-1, 0)]

// How many separate stretches of ink, or of the sheet's edge, touch the pixel. With fewer than two,
// either paint can go around it.
fn walls_around(drawing: Drawing, pixel: Pixel) -> Int {
  is_clear = ring.map(
    ((dx, dy)) => find(column(pixel) + dx, row(pixel) + dy) is some(next) and not drawing[next]
  )
  var walls = 0
  for i in 0..ring.size {
    if is_clear[i] and not is_clear[(i + 1) % ring.size] { walls += 1 }
  }

  walls
}
