# occupied   . clear   ? unknown   ~ uncertain time
Each row holds until the next. Times count from the first intact record.

        time  record  1 2 3 4 5 6
 0:00:00.000    1000  # . . . . #  snapshot
 0:00:03.120    1002  # # . . . #  block 2 occupied
 0:00:07.480    1005  . # . . . #  block 1 clear
 0:00:09.050    1007  # # . . . #  block 1 occupied
 0:00:13.310    1010  # # . . . .  block 6 clear
 0:00:31.900    1020  # # # . . .  block 3 occupied
 0:00:33.270    1022  # . # . . .  block 2 clear
 0:00:41.500    1027  # # # . . .  block 2 occupied
 0:00:45.830    1030  . # # . . .  block 1 clear
 0:00:48.000    1032  ? ? ? ? ? ?  the controller restarted, so later times are uncertain
~0:00:48.100       0  . # . # . .  snapshot
~0:00:56.320       5  . # . # # .  block 5 occupied
~0:00:57.160       6  . # . . # .  block 4 clear
~0:00:58.450       8  . # # . # .  block 3 occupied
~0:00:59.800       9  . . # . # .  block 2 clear
~0:01:19.080      20  . . # # # .  block 4 occupied
~0:01:21.540      22  . . . # # .  block 3 clear
~0:01:28.100      26  . . . # # .  last intact record
