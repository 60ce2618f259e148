// Bring the long block to the right.
tray:
AAB.
#..#
goal:
..AA
#..#
