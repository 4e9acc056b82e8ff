// Why a flood from one bucket paints exactly the pixels that there's a way to.
part of reach

spec fn is_poured(drawing: Drawing, buckets: [Bucket], drops: Drops) -> Bool {
  never_crosses_ink(drawing, drops)
    and starts_at(buckets, drops)
    and obeys_adjacency(buckets, drops)
    and every pixel: Pixel { has_spread(drawing, drops, pixel) }
}

proof fn fills_its_reach(drawing: Drawing, bucket: Bucket, drops: Drops) {
  require is_poured(drawing, [bucket], drops)
  claim every pixel: Pixel {
    (drops[pixel] is not none) == can_reach(drawing, bucket, pixel)
  }

  prove every pixel: Pixel {
    if drops[pixel] is some(drop) {
      drop.paint == bucket.paint and is_within(drawing, bucket, pixel, drop.tick)
    }
  } by {
    if drops[pixel] is some(drop) { traces_back(drawing, bucket, drops, drop.tick) }
  }

  prove every steps: Int {
    every pixel: Pixel {
      if is_within(drawing, bucket, pixel, steps) { drops[pixel] is not none }
    }
  } by {
    follows_every_way(drawing, bucket, drops, steps)
  }
}

// Going from each drop to its parent leads back to the bucket.
proof fn traces_back(drawing: Drawing, bucket: Bucket, drops: Drops, tick: Int) {
  require is_poured(drawing, [bucket], drops)
  claim every pixel: Pixel {
    if drops[pixel] is some(drop) and drop.tick == tick {
      drop.paint == bucket.paint and is_within(drawing, bucket, pixel, tick)
    }
  }

  decreases tick

  if tick > 0 { traces_back(drawing, bucket, drops, tick - 1) }
  prove every pixel: Pixel {
    if drops[pixel] is some(drop) and drop.tick == tick and pixel != bucket.pixel {
      tick > 0 and has_parent(drops, pixel, drop)
    }
  }

  prove every from: Pixel {
    if drops[from] is some(parent) and parent.tick == tick - 1 { parent.paint == bucket.paint }
  }
}

// Paint that has stopped spreading has gone down every way that's open to it.
proof fn follows_every_way(drawing: Drawing, bucket: Bucket, drops: Drops, steps: Int) {
  require is_poured(drawing, [bucket], drops)
  require every pixel: Pixel {
    if drops[pixel] is some(drop) { drop.paint == bucket.paint }
  }

  claim every pixel: Pixel {
    if is_within(drawing, bucket, pixel, steps) { drops[pixel] is not none }
  }

  decreases steps

  if steps > 0 { follows_every_way(drawing, bucket, drops, steps - 1) }
}
