# occupied   . clear   ? unknown   ~ uncertain time
Each row holds until the next. Times count from the first intact record.

        time  record  1 2 3 4 5 6
 0:00:00.000    1000  # . . . . #  snapshot
 0:00:03.120    1002  # # . . . #  block 2 occupied
 0:00:07.480    1005  . # . . . #  block 1 clear
 0:00:08.000    1006  ? ? ? ? ? ?  records 1007 to 1057 are missing and could hide a rollover, so later times are uncertain
~0:00:22.464    1058  . . # . # .  snapshot
~0:00:25.444    1060  . . # # # .  block 4 occupied
~0:00:27.904    1062  . . . # # .  block 3 clear
~0:00:34.464    1066  . . . # # .  last intact record
