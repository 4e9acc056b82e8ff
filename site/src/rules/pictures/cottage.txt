.....................#......
.....................#......
..............###....#......
...R......#...#.#.....#.....
.........#.#..#.#......##...
........#...#.#.#........###
.......#.....##.#...........
......#...#...#.#...........
.....#...#.#...##...........
....#.....#.....#.....###...
...#.............#...#...#..
..#...............#.#.....#.
.####################.....#.
...#.............#..#.....#.
...#.............#..#.....#.
...#........####.#..#.....#.
...#..#####.#..#.#...#...#..
...#..#...#.#..#.#....###...
...#..#...#.####.#.....#....
...#..#...#......#.....#.B..
...#..#...#.................
...#..#...#......#.....#....
########.###################
.....#.....#................
....#.......#...............
...#.........#..............
..#...........#.............
.#.............#............
