......#......####...........
......#......###............
......#......#..............
......#......#........####..
.....#.......##.....##....##
....#........#.#....#......#
####........##..#...##....##
...........#.#...#....####..
.....R....#..#....#.........
.........#...#.....#......B.
.............#......#.......
.......#.............#......
......#......#........#.....
.....#.......#.........#....
....#........#..........#...
...#.........#...........#..
..########################..
............................
.............#..............
...###############.######...
#####..................##.##
.....#................#.....
......#..............#......
.......##############.......
..#..........#...........#..
.#.#...#............#...#.#.
#...#.#.#....#.....#.#.#...#
.....#...#...#....#...#.....
