Friday's game between Ann (Black) and Bo (White) turned on an early ko.

Figure 1 (1-12)
    A  B  C  D  E  F  G  H  J
  +---------------------------+
9 | .  .  .  .  .  .  .  .  . |
8 | .  .  .  .  .  .  .  .  . |
7 | .  .  7  .  .  .  ,  .  . |
6 | .  .  .  . 11 10  .  .  . |
5 | .  .  .  .  .  1  2  .  . |
4 | .  .  .  .  5  8  9  6  . |
3 | .  .  ,  .  .  3  4  .  . |
2 | .  .  .  .  .  .  .  .  . |
1 | .  .  .  .  .  .  .  .  . |
  +---------------------------+
12 at 8

Black 11 was slow. She could have ended the ko instead.

Diagram 1: Black connects
  . O . . . |
  2 X O . . |
  X 1 X O . |
  . X O . . |
  . . 3 . . |
  . . . . . |
  ----------+

Figure 2 (13-18)
  . 17 16  .  . |
  X  O 13 14  . |
  .  X  O  .  . |
  X  W 15  O  . |
  .  X  O  .  . |
18 at W
