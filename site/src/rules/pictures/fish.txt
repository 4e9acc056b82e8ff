....................#......#
..##.................#....#.
.#..#.................####..
.#..#.......######..........
..##.......#.....#..........
..........#....B.#..........
.........#.......#..........
........#######..#.........#
.....####.....####........##
...##....#.....#..##.....#.#
..#.......#.....#...#...#..#
..#..##...#.....#...#..#...#
.#...##...#.....#....##....#
.#........#.....#....#.....#
.#..............#....#.....#
.####.....#.....#....##....#
..#.......#.....#...#..#...#
..#.......#.....#...#......#
...##....#.....#..##.....#.#
.....####.....####........##
........########...........#
..........#....#............
....R......#...#............
............#..#............
####.........###.....#####..
....#...............#.....#.
.....#####.........#.......#
..........##......#.........
