frame 001  Q1 reading   5.0 s  [dark         0] [dark         0] [dark         0]
frame 118  Q1 reading   5.0 s  [dark         0] [locked_out   0] [dark         0] *too_early*
frame 121  Q1 open      5.0 s  [ready        0] [locked_out   0] [ready        0] *open*
frame 133  Q1 open      4.8 s  [ready        0] [ready        0] [ready        0]
frame 145  Q1 answering 4.6 s  [dark         0] [dark         0] [answering    0] *buzz*
frame 241  Q1 open      4.6 s  [ready        0] [ready        0] [wrong       -5] *wrong* *open*
frame 361  Q1 answering 4.6 s  [dark         0] [dark         0] [answering    0]
frame 421  Q1 idle      4.6 s  [dark         0] [dark         0] [dark        10] *correct*
frame 481  Q2 reading   5.0 s  [dark         0] [dark         0] [dark        10]
frame 541  Q2 open      5.0 s  [ready        0] [ready        0] [ready       10] *open*
frame 601  Q2 tied      4.0 s  [tied         0] [tied         0] [dark        10] *tie*
frame 661  Q2 answering 4.0 s  [tied         0] [answering    0] [dark        10]
frame 721  Q2 idle      4.0 s  [dark         0] [dark        10] [dark        10] *correct*
frame 781  Q2 idle      4.0 s  [dark         0] [dark        10] [dark        -5] *appeal*

0.000000000 s  podium 0 is 500 ns down the chain
0.000000000 s  podium 1 is 4500 ns down the chain
0.000000000 s  podium 2 is 8500 ns down the chain
0.000000000 s  host: ask question 1 for +10/-5, with 5.000000000 s left
1.950000150 s  early, so locked out until 2.200000150 s: podium 1 at 1.950000075 s ±75 ns (stamp 2995)
2.000000000 s  host: open, with 5.000000000 s left
2.100000150 s  still locked out until 2.200000150 s: podium 1 at 2.100000075 s ±75 ns (stamp 28435)
2.400000150 s  first: podium 2 at 2.400000075 s ±75 ns (stamp 13739)
2.400002150 s  beaten by 2000 ns: podium 0 at 2.400002075 s ±75 ns (stamp 13839)
4.000000000 s  host: wrong, with 4.599999850 s left
4.000000000 s  podium 2 now has -5
6.000000000 s  host: undo, with 4.599999850 s left
6.000000000 s  podium 2 now has 0
7.000000000 s  host: correct, with 4.599999850 s left
7.000000000 s  podium 2 now has 10
8.000000000 s  host: ask question 2 for +10/-5, with 5.000000000 s left
9.000000000 s  host: open, with 5.000000000 s left
10.000000150 s  tie, under 300 ns apart: podium 0 at 10.000000075 s ±75 ns (stamp 24827); podium 1 at 10.000000075 s ±75 ns (stamp 24787)
11.000000000 s  host: choose podium 1, with 3.999999850 s left
12.000000000 s  host: correct, with 3.999999850 s left
12.000000000 s  podium 1 now has 10
13.000000000 s  host: disallow podium 2 on question 1, with 3.999999850 s left
13.000000000 s  podium 2 now has -5

question 1 is standing, with gains of [0, 0, -5]
question 2 is standing, with gains of [0, 10, 0]
