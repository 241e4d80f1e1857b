# occupied   . clear   ? unknown   ~ uncertain time
Each row holds until the next. Times count from the first intact record.

       time  record  1 2 3 4 5 6
0:00:00.000    1000  # . . . . #  snapshot
0:00:03.120    1002  # # . . . #  block 2 occupied
0:00:07.480    1005  . # . . . #  block 1 clear
0:00:09.050    1007  # # . . . #  block 1 occupied
0:00:13.310    1010  # # . . . .  block 6 clear
0:00:28.000    1018  ? ? ? ? ? ?  records 1019 to 1021 are missing
0:00:34.000    1023  # . # . . .  snapshot
0:00:41.500    1027  # # # . . .  block 2 occupied
0:00:45.830    1030  . # # . . .  block 1 clear
0:00:52.640    1035  . # # # . .  block 4 occupied
0:00:53.410    1036  . # . # . .  block 3 clear
0:01:08.220    1045  . # . # # .  block 5 occupied
0:01:09.060    1046  . # . . # .  block 4 clear
0:01:10.350    1048  . # # . # .  block 3 occupied
0:01:11.700    1049  . . # . # .  block 2 clear
0:01:30.980    1060  . . # # # .  block 4 occupied
0:01:33.440    1062  . . . # # .  block 3 clear
0:01:40.000    1066  . . . # # .  last intact record
