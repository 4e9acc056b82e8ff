// Pouring paint. The preview, the final race and the search for leaks all use this one flood.
import ./drops {
  Bucket, Drop, Drops, are_apart, has_spread, max_delay, never_crosses_ink, obeys_adjacency,
  starts_at,
}
import ./grid { Drawing, Pixel, neighbors, pixel_count }

// Each paint moves one step a tick from the time that it's poured, and stops at ink or other paint.
// A bucket always keeps its own pixel, and the paint that was poured first wins a dead heat.
pub fn pour(drawing: Drawing, buckets: [Bucket]) -> Drops {
  proved require every bucket in buckets { not drawing[bucket.pixel] }
  proved require are_apart(buckets)

  claim never_crosses_ink(drawing, result)
  claim starts_at(buckets, result)
  claim obeys_adjacency(buckets, result)
  claim every pixel: Pixel { has_spread(drawing, result, pixel) }

  var drops = set_out(buckets)
  var wet = List<Pixel>(), tick = 0
  while tick <= max_delay or not wet.is_empty() {
    // Paint that hasn't spread yet is still wet, or is in a bucket that hasn't been poured.
    invariant every pixel: Pixel {
      has_spread(drawing, drops, pixel) or wet.has(pixel) or is_waiting(buckets, pixel, tick)
    }

    wet.extend(poured_at(buckets, tick))
    wet = advance(drawing, buckets, wet, edit drops)
    tick += 1
  }

  drops
}

spec fn is_lawful(drawing: Drawing, buckets: [Bucket], drops: Drops) -> Bool {
  never_crosses_ink(drawing, drops)
    and starts_at(buckets, drops)
    and obeys_adjacency(buckets, drops)
}

spec fn is_waiting(buckets: [Bucket], pixel: Pixel, tick: Int) -> Bool {
  any bucket in buckets { bucket.pixel == pixel and bucket.delay >= tick }
}

// Gives each bucket its own pixel.
fn set_out(buckets: [Bucket]) -> Drops {
  proved require are_apart(buckets)
  claim starts_at(buckets, result)
  claim every pixel: Pixel { result[pixel] is none or is_waiting(buckets, pixel, 0) }

  var drops: Drops = [none; pixel_count]
  for bucket in buckets {
    drops[bucket.pixel] = Drop { paint: bucket.paint, tick: bucket.delay }
  }

  drops
}

fn poured_at(buckets: [Bucket], tick: Int) -> List<Pixel> {
  claim every bucket in buckets {
    if bucket.delay == tick { result.has(bucket.pixel) }
  }

  buckets.filter(bucket => bucket.delay == tick).map(bucket => bucket.pixel)
}

// Runs one tick of the race, and returns the pixels that it painted.
fn advance(drawing: Drawing, buckets: [Bucket], wet: [Pixel], edit drops: Drops) -> List<Pixel> {
  proved require is_lawful(drawing, buckets, drops)
  claim is_lawful(drawing, buckets, drops)
  claim only_adds(old drops, drops, result)
  claim every pixel in wet { has_spread(drawing, drops, pixel) or result.has(pixel) }

  var fresh = List<Pixel>()
  for pixel in wet { spread(drawing, buckets, pixel, edit drops, edit fresh) }

  fresh
}

// No drop was moved or repainted, and each new one is listed.
spec fn only_adds(before: Drops, after: Drops, listed: [Pixel]) -> Bool {
  every pixel: Pixel {
    after[pixel] == before[pixel] or (before[pixel] is none and listed.has(pixel))
  }
}

// Passes one pixel's paint on to its bare neighbors, and adds those to `fresh`.
fn spread(
  drawing: Drawing,
  buckets: [Bucket],
  pixel: Pixel,
  edit drops: Drops,
  edit fresh: List<Pixel>,
) {
  proved require is_lawful(drawing, buckets, drops)
  claim is_lawful(drawing, buckets, drops)
  claim only_adds(old drops, drops, fresh)
  claim every other: Pixel {
    if (old fresh).has(other) { fresh.has(other) }
  }

  claim has_spread(drawing, drops, pixel)

  drop = drops[pixel] else return
  next_drop = Drop { paint: drop.paint, tick: drop.tick + 1 }
  around = neighbors(drop.paint, pixel)
  for done, next in around {
    invariant only_adds(old drops, drops, fresh)
    invariant every past in around[..done] { drawing[past] or drops[past] is not none }

    if drawing[next] or drops[next] is not none { continue }
    drops[next] = next_drop
    fresh.push(next)
  }
}
