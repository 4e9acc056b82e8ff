............................
...#....................#...
...##..................##...
...#.#........R.......#.#...
...#..#..............#..#...
...#...#............#...#...
...#....#.###.####.#....#...
...#...###.#....#.###...#...
...#..#....#....#....#..#...
...###................###...
...#....................#...
...#....##........##....#...
..#....#..#......#..#....#..
..#....#..#......#..#....#..
..#.....##........##.....#..
..#......................#..
#######.....####.....#######
...#.........##.........#...
...#......#..##..#......#...
....##.....##..##.....##....
......#..............#......
.......###........###.......
........#.########.#........
.......#............#.......
...B..#..............#......
.....#................#.....
......................#.....
.....#................#.....
