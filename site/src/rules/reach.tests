import ./grid { at }
import ./sketches { carved }

test "a bucket reaches around corners, and only Blue reaches between them" {
  drawing = carved(["..#..", "#..#.", "####."])
  red = reach(drawing, Bucket { paint: :red, pixel: at(0, 0) })
  blue = reach(drawing, Bucket { paint: :blue, pixel: at(0, 0), delay: 20 })
  expect red.count(it => it) == 4 and red[at(2, 1)] and not red[at(3, 0)]
  expect blue.count(it => it) == 8 and blue[at(4, 2)]
}
