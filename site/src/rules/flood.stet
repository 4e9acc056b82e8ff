// Pouring paint. The preview, the final race and the search for leaks all use this one flood.
import ./drops {
  Bucket, Drop, Drops, are_apart, has_red_first, has_spread, is_source, max_delay, obeys_every_rule,
  obeys_rules_of_flow, starts_at, yields_only_to_first,
}
import ./grid { Drawing, Pixel, neighbors, pixel_count }

const most_ticks = max_delay + 1 + pixel_count

// Each paint moves one step a tick from the time that it's poured, and stops at ink or other paint.
// A bucket always keeps its own pixel, and Red wins a dead heat.
pub fn pour(drawing: Drawing, buckets: [Bucket]) -> Drops {
  proved require every bucket in buckets { not drawing[bucket.pixel] }
  proved require are_apart(buckets) and has_red_first(buckets)

  claim obeys_every_rule(drawing, buckets, result)
  claim terminates
  claim never panics

  var drops = set_out(buckets)
  var wet = List<Pixel>(), tick = 0
  while tick <= max_delay or not wet.is_empty() {
    // Paint that hasn't spread yet is still wet, or is in a bucket that hasn't been poured.
    invariant every pixel: Pixel {
      is_settled(drawing, buckets, drops, pixel)
        or wet.has(pixel)
        or is_waiting(buckets, pixel, tick)
    }

    invariant tick >= 0 and (tick > 0 or wet.is_empty())

    // The wet paint is all this tick's, with Red's first, and none has run ahead of it.
    invariant is_front(drops, wet, tick) and is_up_to(buckets, drops, 2 * tick + 1)

    // Once every bucket has been poured, each tick uses up a pixel.
    invariant tick + bare_count(drops) + wet.size <= most_ticks
    decreases most_ticks - tick

    wet.extend(poured_at(buckets, tick))
    wet = advance(drawing, buckets, wet, edit drops, proof_only(tick))
    tick += 1
  }

  drops
}

spec fn is_waiting(buckets: [Bucket], pixel: Pixel, tick: Int) -> Bool {
  any bucket in buckets { bucket.pixel == pixel and bucket.delay >= tick }
}

spec fn is_settled(drawing: Drawing, buckets: [Bucket], drops: Drops, pixel: Pixel) -> Bool {
  has_spread(drawing, drops, pixel) and yields_only_to_first(buckets, drops, pixel)
}

spec fn bare_count(drops: Drops) -> Int { drops.count(drop => drop is none) }

// Each tick has two beats, Red's and then Blue's. The flood paints in the order of those.
spec fn beat(drops: Drops, pixel: Pixel) -> Int {
  drop = drops[pixel] else return -1
  2 * drop.tick + if drop.paint == :red { 0 } else { 1 }
}

// No paint has flowed after this beat.
spec fn is_up_to(buckets: [Bucket], drops: Drops, latest: Int) -> Bool {
  every pixel: Pixel { is_source(buckets, pixel) or beat(drops, pixel) <= latest }
}

// These pixels were all painted at this tick, and Red's come first.
spec fn is_front(drops: Drops, pixels: [Pixel], tick: Int) -> Bool {
  (every pixel in pixels { 2 * tick <= beat(drops, pixel) <= 2 * tick + 1 })
    and every i in 0..pixels.size {
      every j in 0..i { beat(drops, pixels[j]) <= beat(drops, pixels[i]) }
    }
}

// Gives each bucket its own pixel.
fn set_out(buckets: [Bucket]) -> Drops {
  proved require are_apart(buckets)
  claim starts_at(buckets, result)
  claim every pixel: Pixel { result[pixel] is none or is_waiting(buckets, pixel, 0) }

  var drops: Drops = [none; pixel_count]
  for bucket in buckets {
    drops[bucket.pixel] = Drop { paint: bucket.paint, tick: bucket.delay }
  }

  drops
}

fn poured_at(buckets: [Bucket], tick: Int) -> List<Pixel> {
  proved require has_red_first(buckets)
  claim every drops: Drops {
    if starts_at(buckets, drops) {
      is_front(drops, result, tick)
        and every pixel in result { tick == 0 or beat(drops, pixel) == 2 * tick + 1 }
    }
  }

  claim every bucket in buckets {
    if bucket.delay == tick { result.has(bucket.pixel) }
  }

  buckets.filter(bucket => bucket.delay == tick).map(bucket => bucket.pixel)
}

// Runs one tick of the race, and returns the pixels that it painted.
fn advance(
  drawing: Drawing,
  buckets: [Bucket],
  wet: [Pixel],
  edit drops: Drops,
  tick: ProofOnly<Int>,
) -> List<Pixel> {
  proved require obeys_rules_of_flow(drawing, buckets, drops)
  proved require 0 <= tick <= most_ticks
  proved require is_front(drops, wet, tick) and is_up_to(buckets, drops, 2 * tick + 1)
  claim obeys_rules_of_flow(drawing, buckets, drops)
  claim only_adds(old drops, drops, result)
  claim bare_count(drops) + result.size == bare_count(old drops)
  claim every pixel in wet { is_settled(drawing, buckets, drops, pixel) }
  claim is_front(drops, result, tick + 1) and is_up_to(buckets, drops, 2 * tick + 3)

  var fresh = List<Pixel>()
  for done, pixel in wet {
    invariant only_adds(old drops, drops, fresh)
    invariant every past in wet[..done] { is_settled(drawing, buckets, drops, past) }
    invariant bare_count(drops) + fresh.size == bare_count(old drops)
    invariant every other in fresh { not is_source(buckets, other) }
    invariant is_up_to(
      buckets,
      drops,
      if done < wet.size { beat(old drops, wet[done]) + 2 } else { 2 * tick + 3 },
    )

    spread(drawing, buckets, pixel, edit drops, edit fresh)
  }

  fresh
}

// No drop was moved or repainted, and each new one is listed.
spec fn only_adds(before: Drops, after: Drops, listed: [Pixel]) -> Bool {
  every pixel: Pixel {
    after[pixel] == before[pixel] or (before[pixel] is none and listed.has(pixel))
  }
}

// Passes one pixel's paint on to its bare neighbors, and adds those to `fresh`.
fn spread(
  drawing: Drawing,
  buckets: [Bucket],
  pixel: Pixel,
  edit drops: Drops,
  edit fresh: List<Pixel>,
) {
  proved require obeys_rules_of_flow(drawing, buckets, drops)
    and beat(drops, pixel) <= 2 * most_ticks + 1
  claim obeys_rules_of_flow(drawing, buckets, drops)
  claim only_adds(old drops, drops, fresh)
  claim bare_count(drops) + fresh.size == old (bare_count(drops) + fresh.size)
  claim every other: Pixel {
    if (old fresh).has(other) { fresh.has(other) }
  }

  claim has_spread(drawing, drops, pixel)

  // Each new drop goes at the end of the list, and comes a tick after this one.
  claim (old fresh).is_prefix_of(fresh)
  claim every i in old fresh.size..fresh.size {
    (old drops)[fresh[i]] is none and drops[fresh[i]] is not none
  }

  claim every other: Pixel {
    drops[other] == (old drops)[other] or beat(drops, other) == beat(old drops, pixel) + 2
  }

  drop = drops[pixel] else return
  next_drop = Drop { paint: drop.paint, tick: drop.tick + 1 }
  around = neighbors(drop.paint, pixel)
  for done, next in around {
    invariant only_adds(old drops, drops, fresh)

    invariant every other: Pixel {
      drops[other] == (old drops)[other] or drops[other] == next_drop
    }

    invariant every past in around[..done] { drawing[past] or drops[past] is not none }

    if drawing[next] or drops[next] is not none { continue }
    drops[next] = next_drop
    fresh.push(next)
  }
}
