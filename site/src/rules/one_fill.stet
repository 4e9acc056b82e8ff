// Why the paints' rules leave no choice: only one fill obeys them all. So a flood that gave any
// pixel to another paint, or at another tick, would break one of its claims.
part of drops

pub proof fn rules_allow_one_fill(drawing: Drawing, buckets: [Bucket], a: Drops, b: Drops) {
  require obeys_every_rule(drawing, buckets, a) and obeys_every_rule(drawing, buckets, b)
  claim every pixel: Pixel { a[pixel] == b[pixel] }

  prove every pixel: Pixel { a[pixel] == b[pixel] } by {
    if a[pixel] is some(drop) { keep_in_step(drawing, buckets, a, b, drop.tick) }
    if b[pixel] is some(drop) { keep_in_step(drawing, buckets, a, b, drop.tick) }
  }
}

// Each drop that `a` has by this tick is in `b` too.
spec fn is_part_of(a: Drops, b: Drops, tick: Int) -> Bool {
  every pixel: Pixel {
    if a[pixel] is some(drop) and drop.tick <= tick { b[pixel] == drop }
  }
}

// A new drop's parent is in both fills, so it races for that pixel in both.
proof fn keep_in_step(drawing: Drawing, buckets: [Bucket], a: Drops, b: Drops, tick: Int) {
  require obeys_every_rule(drawing, buckets, a) and obeys_every_rule(drawing, buckets, b)
  claim is_part_of(a, b, tick) and is_part_of(b, a, tick)
  decreases tick + 1

  if tick >= 0 { keep_in_step(drawing, buckets, a, b, tick - 1) }
}
