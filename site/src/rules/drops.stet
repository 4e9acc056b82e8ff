// What a sheet holds after paint has been poured on it, and the rules that this has to obey.
import ./grid { Drawing, Paint, Pixel, pixel_count, touches }

part one_fill

pub const max_delay = 20

pub type Delay = Int where 0 <= it <= max_delay

// Only Blue ever has to wait.
pub data Bucket { paint: Paint, pixel: Pixel, delay: Delay = 0 } where paint == :blue or delay == 0

// Which paint took a pixel, and at which tick of the race.
pub data Drop { paint: Paint, tick: Int }

// Each pixel has room for one drop, so it can't have two owners.
pub type Drops = [Drop?; pixel_count]

pub spec fn are_apart(buckets: [Bucket]) -> Bool {
  every i in 0..buckets.size {
    every j in 0..i { buckets[i].pixel != buckets[j].pixel }
  }
}

pub spec fn has_red_first(buckets: [Bucket]) -> Bool {
  every i in 0..buckets.size {
    every j in 0..i { buckets[j].paint == :red or buckets[i].paint == :blue }
  }
}

// All the rules of a finished fill. one_fill.stet proves that only one fill obeys them.
pub spec fn obeys_every_rule(drawing: Drawing, buckets: [Bucket], drops: Drops) -> Bool {
  obeys_rules_of_flow(drawing, buckets, drops) and every pixel: Pixel {
    has_spread(drawing, drops, pixel) and yields_only_to_first(buckets, drops, pixel)
  }
}

// Those of the rules that say where paint may be, and so hold partway through the race too.
pub spec fn obeys_rules_of_flow(drawing: Drawing, buckets: [Bucket], drops: Drops) -> Bool {
  never_crosses_ink(drawing, drops)
    and starts_at(buckets, drops)
    and obeys_adjacency(buckets, drops)
}

pub spec fn never_crosses_ink(drawing: Drawing, drops: Drops) -> Bool {
  every pixel: Pixel {
    if drawing[pixel] { drops[pixel] is none }
  }
}

pub spec fn starts_at(buckets: [Bucket], drops: Drops) -> Bool {
  every bucket in buckets {
    drops[bucket.pixel] is some(drop) and drop.paint == bucket.paint and drop.tick == bucket.delay
  }
}

// Each drop came out of a bucket, or came a tick after a neighbor by its own paint's rule.
pub spec fn obeys_adjacency(buckets: [Bucket], drops: Drops) -> Bool {
  every pixel: Pixel {
    if drops[pixel] is some(drop) {
      drop.tick >= 0 and (is_source(buckets, pixel) or has_parent(drops, pixel, drop))
    }
  }
}

pub spec fn is_source(buckets: [Bucket], pixel: Pixel) -> Bool {
  any bucket in buckets { bucket.pixel == pixel }
}

pub spec fn has_parent(drops: Drops, pixel: Pixel, drop: Drop) -> Bool {
  any from: Pixel {
    drops[from] is some(parent)
      and parent.paint == drop.paint
      and parent.tick == drop.tick - 1
      and touches(drop.paint, from, pixel)
  }
}

// Every clear neighbor of this pixel's drop has been painted, by one paint or the other.
pub spec fn has_spread(drawing: Drawing, drops: Drops, pixel: Pixel) -> Bool {
  if drops[pixel] is some(drop) {
    every next: Pixel {
      if touches(drop.paint, pixel, next) and not drawing[next] { drops[next] is not none }
    }
  }
}

// This pixel's paint is at each neighbor a tick later, so whatever took that neighbor was there at
// least as soon. In a dead heat with Red, it's Red. Only a bucket keeps its pixel without a race.
pub spec fn yields_only_to_first(buckets: [Bucket], drops: Drops, pixel: Pixel) -> Bool {
  if drops[pixel] is some(drop) {
    every next: Pixel {
      if touches(drop.paint, pixel, next) and drops[next] is some(taken) {
        is_source(buckets, next)
          or taken.tick < drop.tick + 1
          or (taken.tick == drop.tick + 1 and (taken.paint == :red or drop.paint == :blue))
      }
    }
  }
}
