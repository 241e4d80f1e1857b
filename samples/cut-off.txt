# occupied   . clear   ? unknown   ~ uncertain time
Each row holds until the next. Times count from the first intact record.

       time  record  1 2 3 4 5 6
0:00:00.000    1000  # . . . . #  snapshot
0:00:03.120    1002  # # . . . #  block 2 occupied
0:00:07.480    1005  . # . . . #  block 1 clear
0:00:09.050    1007  # # . . . #  block 1 occupied
0:00:13.310    1010  # # . . . .  block 6 clear
0:00:31.900    1020  # # # . . .  block 3 occupied
0:00:33.270    1022  # . # . . .  block 2 clear
0:00:41.500    1027  # # # . . .  block 2 occupied
0:00:44.000    1029  # # # . . .  last intact record
0:00:44.000    1029  ? ? ? ? ? ?  the file is cut off in the record at offset 720
