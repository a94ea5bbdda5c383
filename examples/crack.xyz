# Two cubes that should meet at x = 10. One corner of the second was rounded to 11.
2
2 2 2
2 2 2
0 10 0 10 0 10 0 10
0 0 10 10 0 0 10 10
0 0 0 0 10 10 10 10
11 20 10 20 10 20 10 20
0 0 10 10 0 0 10 10
0 0 0 0 10 10 10 10
