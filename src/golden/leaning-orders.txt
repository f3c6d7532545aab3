1 9 10 8 3 0 2 11 6 5 4 7
6 5 0 7 11 2 4 10 8 1 3 9
11 7 2 9 4 10 3 0 1 6 8 5
8 4 3 6 1 5 7 0 9 10 2 11
10 9 5 2 3 1 6 8 11 0 4 7
0 8 7 4 11 6 5 1 10 2 3 9
2 11 4 5 7 0 3 10 9 6 1 8
1 7 3 4 9 8 5 6 2 11 0 10
6 9 8 3 5 10 1 2 4 7 11 0
0 10 11 1 2 6 7 9 5 8 4 3
11 3 4 9 10 8 0 2 7 1 6 5
1 5 6 2 0 7 8 4 3 9 11 10
10 9 7 5 3 8 11 4 6 2 0 1
0 2 6 4 11 1 10 3 8 7 5 9
5 10 8 9 7 3 0 11 1 6 4 2
4 2 3 11 6 1 0 7 9 8 5 10
9 1 8 7 11 0 5 6 2 10 4 3
2 3 4 6 10 5 1 11 7 0 9 8
8 5 7 0 10 9 4 6 3 1 11 2
10 1 0 11 3 2 9 8 5 6 4 7
9 6 11 4 8 7 2 1 10 5 3 0
3 5 7 2 6 8 4 0 10 1 11 9
11 4 0 7 5 1 9 8 3 6 10 2
1 3 2 0 10 9 5 4 11 8 6 7
6 8 10 9 4 11 7 2 1 5 0 3
2 7 6 5 3 4 0 10 9 1 8 11
1 0 11 10 8 9 5 6 2 3 7 4
4 5 3 0 11 1 8 7 6 2 9 10
9 10 8 2 7 6 4 3 11 1 5 0
11 0 7 4 3 8 9 5 1 6 10 2
2 5 9 1 6 10 3 0 8 7 4 11
10 4 8 6 5 0 11 2 7 3 9 1
3 6 1 2 7 11 10 4 9 8 5 0
11 7 9 0 1 10 8 5 3 4 6 2
1 0 2 8 3 9 7 4 5 6 11 10
6 5 10 4 2 11 9 0 1 8 7 3
8 4 3 7 2 0 11 6 10 1 9 5
7 9 11 3 10 5 1 8 6 0 2 4
0 5 4 8 9 1 3 10 2 11 7 6
6 1 10 2 9 5 7 0 11 4 8 3
2 3 6 4 8 7 0 5 1 9 10 11
7 11 8 3 10 6 2 4 9 5 0 1
11 9 5 1 0 4 3 10 6 7 2 8
10 2 1 6 5 0 8 3 11 9 4 7
9 4 0 8 7 11 10 5 1 2 3 6
3 2 6 11 5 1 7 8 0 10 4 9
5 7 8 4 10 9 6 1 11 3 0 2
1 0 4 3 6 2 11 9 7 8 5 10
10 9 0 8 2 3 7 6 4 11 5 1
6 11 5 1 4 8 3 2 9 7 10 0
2 10 7 9 0 1 5 4 8 3 6 11
3 8 4 11 5 7 0 10 2 6 1 9
11 1 9 10 7 6 5 0 4 2 3 8
7 3 8 6 0 5 10 2 9 1 11 4
1 4 0 10 2 9 6 11 3 8 5 7
9 6 5 3 4 11 8 7 2 10 1 0
2 11 10 8 0 7 1 3 4 9 6 5
1 7 6 9 5 4 8 11 0 2 3 10
0 3 8 2 10 6 4 1 5 7 11 9
5 2 4 1 3 11 9 6 10 0 7 8
11 10 9 7 0 8 5 6 3 4 1 2
