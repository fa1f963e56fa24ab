Figure 1
+--------
| 2 1 . .
| 3 4 . .
5 at 2

Black 3 captures White 2.

Diagram 1: Another way
+--------
| O X . .
| . 1 2 .
