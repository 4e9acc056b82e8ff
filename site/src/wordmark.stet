// The title in pixel letters. Its O is missing a pixel, and the paint inside is getting out.

const art = [
  ".###..#..#.###...#...#.#..###..###.#.#..#..###...###..#.#...#.###.#..",
  "#rrr#.##.#.#.....##.##.#.#....#....#.##.#.#......#..#.#..#.#..#...#..",
  "#rrr#.#.##.##....#.#.#.#..##...##..#.#.##.#.##...###..#...#...##..#..",
  "#rrr#.#..#.#.....#...#.#....#....#.#.#..#.#..#...#....#..#.#..#...#..",
  ".#r#..#..#.###...#...#.#.###..###..#.#..#..###...#....#.#...#.###.###",
  "..r..................................................................",
  ".rrrrrrrrrrrrrrrrrrrrrrrrrrrrrrrrrrrrrrrrrbbbbbbbbbbbbbbbbbbbbbbbbbbb",
]

// An SVG path with a square wherever the art has this mark.
fn squares(mark: u8) -> Text {
  var path = ""
  for y, line in art {
    for x, found in line.bytes {
      if found == mark { path.add("M{x} {y}h1v1h-1z") }
    }
  }

  path
}

pub view Wordmark() {
  <svg
    class="wordmark"
    viewBox="0 0 {art[0].size} {art.size}"
    role="img"
    aria-label="One Missing Pixel"
  >
    <path d={squares('#')} fill="currentColor"/>
    <path class="paint-red" d={squares('r')}/>
    <path class="paint-blue" d={squares('b')}/>
  </svg>
}
