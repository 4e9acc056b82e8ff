// Why paint only gets to pixels that there's a way to, and gets to them all if it pours alone.
part of reach

proof fn fills_its_reach(drawing: Drawing, bucket: Bucket, drops: Drops) {
  require obeys_rules_of_flow(drawing, [bucket], drops)
  require every pixel: Pixel { has_spread(drawing, drops, pixel) }
  claim every pixel: Pixel {
    (drops[pixel] is not none) == can_reach(drawing, bucket, pixel)
  }

  claim every pixel: Pixel {
    if drops[pixel] is some(drop) { drop.paint == bucket.paint }
  }

  prove every pixel: Pixel {
    if drops[pixel] is some(drop) { drop.paint == bucket.paint }
  } by {
    if drops[pixel] is some(drop) { has_one_color(drawing, bucket, drops, drop.tick) }
  }

  stays_in_reach(drawing, [bucket], bucket, drops)
  prove every steps: Int {
    every pixel: Pixel {
      if is_within(drawing, bucket, pixel, steps) { drops[pixel] is not none }
    }
  } by {
    follows_every_way(drawing, bucket, drops, steps)
  }
}

// Each drop has its parent's color, and so the bucket's.
proof fn has_one_color(drawing: Drawing, bucket: Bucket, drops: Drops, tick: Int) {
  require obeys_rules_of_flow(drawing, [bucket], drops)
  claim every pixel: Pixel {
    if drops[pixel] is some(drop) and drop.tick == tick { drop.paint == bucket.paint }
  }

  decreases tick

  if tick > 0 { has_one_color(drawing, bucket, drops, tick - 1) }
}

// Paint that has stopped spreading has gone down every way that's open to it.
proof fn follows_every_way(drawing: Drawing, bucket: Bucket, drops: Drops, steps: Int) {
  require obeys_rules_of_flow(drawing, [bucket], drops)
  require every pixel: Pixel { has_spread(drawing, drops, pixel) }
  require every pixel: Pixel {
    if drops[pixel] is some(drop) { drop.paint == bucket.paint }
  }

  claim every pixel: Pixel {
    if is_within(drawing, bucket, pixel, steps) { drops[pixel] is not none }
  }

  decreases steps

  if steps > 0 { follows_every_way(drawing, bucket, drops, steps - 1) }
}

// In a race too, a paint that has only one bucket stays within that bucket's reach.
pub proof fn stays_in_reach(drawing: Drawing, buckets: [Bucket], bucket: Bucket, drops: Drops) {
  require obeys_rules_of_flow(drawing, buckets, drops)
  require every other in buckets { other.paint != bucket.paint or other.pixel == bucket.pixel }
  claim every pixel: Pixel {
    if drops[pixel] is some(drop) and drop.paint == bucket.paint {
      can_reach(drawing, bucket, pixel)
    }
  }

  prove every pixel: Pixel {
    if drops[pixel] is some(drop) and drop.paint == bucket.paint {
      is_within(drawing, bucket, pixel, drop.tick)
    }
  } by {
    if drops[pixel] is some(drop) { leads_home(drawing, buckets, bucket, drops, drop.tick) }
  }
}

// Going from each drop to its parent leads back to the bucket.
proof fn leads_home(drawing: Drawing, buckets: [Bucket], bucket: Bucket, drops: Drops, tick: Int) {
  require obeys_rules_of_flow(drawing, buckets, drops)
  require every other in buckets { other.paint != bucket.paint or other.pixel == bucket.pixel }
  claim every pixel: Pixel {
    if drops[pixel] is some(drop) and drop.paint == bucket.paint and drop.tick == tick {
      is_within(drawing, bucket, pixel, tick)
    }
  }

  decreases tick

  if tick > 0 { leads_home(drawing, buckets, bucket, drops, tick - 1) }
}

// No way from the bucket leads out of an area that holds its paint in.
proof fn stays_held_in(drawing: Drawing, bucket: Bucket) {
  claim every area: Area {
    if holds_in(drawing, bucket, area) {
      every pixel: Pixel {
        if can_reach(drawing, bucket, pixel) { area[pixel] }
      }
    }
  }

  prove every area: Area {
    if holds_in(drawing, bucket, area) {
      every pixel: Pixel {
        if can_reach(drawing, bucket, pixel) { area[pixel] }
      }
    }
  } by {
    prove every steps: Int {
      every pixel: Pixel {
        if is_within(drawing, bucket, pixel, steps) { area[pixel] }
      }
    } by {
      cannot_leave(drawing, bucket, area, steps)
    }
  }
}

proof fn cannot_leave(drawing: Drawing, bucket: Bucket, area: Area, steps: Int) {
  require holds_in(drawing, bucket, area)
  claim every pixel: Pixel {
    if is_within(drawing, bucket, pixel, steps) { area[pixel] }
  }

  decreases steps

  if steps > 0 { cannot_leave(drawing, bucket, area, steps - 1) }
}
