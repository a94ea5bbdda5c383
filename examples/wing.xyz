# A C-grid around a diamond-shaped wing, and a second block behind the upper half of its wake.
2
9 2 3
2 2 2

# Block 1: every x, then every y, then every z.
6  4  2  0 -2  0  2  4  6    6  4  2 -2 -6 -2  2  4  6
6  4  2  0 -2  0  2  4  6    6  4  2 -2 -6 -2  2  4  6
6  4  2  0 -2  0  2  4  6    6  4  2 -2 -6 -2  2  4  6

0  0  0 -1  0  1  0  0  0   -4 -4 -4 -4  0  4  4  4  4
0  0  0 -1  0  1  0  0  0   -4 -4 -4 -4  0  4  4  4  4
0  0  0 -1  0  1  0  0  0   -4 -4 -4 -4  0  4  4  4  4

0  0  0  0  0  0  0  0  0    0  0  0  0  0  0  0  0  0
1  1  1  1  1  1  1  1  1    1  1  1  1  1  1  1  1  1
2  2  2  2  2  2  2  2  2    2  2  2  2  2  2  2  2  2

# Block 2: its i runs down, and its j runs downstream.
6 6 9 9  6 6 9 9
4 0 4 0  4 0 4 0
0 0 0 0  1 1 1 1
