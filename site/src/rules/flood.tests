import random
import ./drops { Delay }
import ./grid { Paint, at, column, find, row }
import ./sketches { carved, shown }

fn red(x: Int, y: Int) -> Bucket { Bucket { paint: :red, pixel: at(x, y) } }

fn blue(x: Int, y: Int, delay: Delay) -> Bucket { Bucket { paint: :blue, pixel: at(x, y), delay } }

test "a diagonal line stops Red and lets Blue through" {
  drawing = carved(["..#.", ".#..", "#..."])
  expect shown(pour(drawing, [red(0, 0)]), 4, 3) == ["rr..", "r...", "...."]
  expect shown(pour(drawing, [blue(0, 0, 0)]), 4, 3) == ["bb.b", "b.bb", ".bbb"]
}

test "a straight line stops both" {
  drawing = carved([".#.#.", ".#.#."])
  expect shown(pour(drawing, [red(0, 0), blue(4, 0, 0)]), 5, 2) == ["r...b", "r...b"]
}

test "Red wins a dead heat, and gains a pixel for every two ticks of delay" {
  corridor = carved(["........."])
  expect shown(pour(corridor, [red(0, 0), blue(8, 0, 0)]), 9, 1) == ["rrrrrbbbb"]
  expect shown(pour(corridor, [red(0, 0), blue(8, 0, 1)]), 9, 1) == ["rrrrrbbbb"]
  expect shown(pour(corridor, [red(0, 0), blue(8, 0, 2)]), 9, 1) == ["rrrrrrbbb"]
}

test "a bucket keeps its own pixel, however late it pours" {
  expect shown(pour(carved(["....."]), [red(0, 0), blue(2, 0, 20)]), 5, 1) == ["rrbbb"]
}

// The race as a person would run it: at each tick, every bare pixel looks at its neighbors.
pub fn slow_pour(drawing: Drawing, buckets: [Bucket]) -> Drops {
  var drops: Drops = [none; pixel_count]
  for bucket in buckets {
    drops[bucket.pixel] = Drop { paint: bucket.paint, tick: bucket.delay }
  }

  var tick = 0
  while drops.any(drop => drop is some(it) and it.tick >= tick) {
    for paint in [Paint.red, Paint.blue] {
      for pixel in 0..pixel_count {
        is_bare = not drawing[pixel] and drops[pixel] is none
        if is_bare and is_beside(drops, pixel, Drop { paint, tick }) {
          drops[pixel] = Drop { paint, tick: tick + 1 }
        }
      }
    }

    tick += 1
  }

  drops
}

fn is_beside(drops: Drops, pixel: Pixel, drop: Drop) -> Bool {
  for dy in -1..=1 {
    for dx in -1..=1 {
      if drop.paint == :red and dx != 0 and dy != 0 { continue }
      other = find(column(pixel) + dx, row(pixel) + dy) else continue
      if drops[other] == drop { return true }
    }
  }

  false
}

test "the flood matches a slow model, tick for tick" (seed: u32, a: Pixel, b: Pixel, delay: Delay) {
  var rng = random.new(seed), drawing: Drawing = [false; pixel_count]
  density = rng.float() * 0.6
  for pixel in 0..pixel_count {
    drawing[pixel] = pixel != a and pixel != b and rng.chance(density)
  }

  var buckets: List<Bucket> = [Bucket { paint: :red, pixel: a }]
  if a != b { buckets.push(Bucket { paint: :blue, pixel: b, delay }) }
  expect pour(drawing, buckets) == slow_pour(drawing, buckets)
}
