# occupied   . clear   ? unknown   ~ uncertain time
Each row holds until the next. Times count from the first intact record.

       time  record  1 2 3 4 5 6
0:00:00.000    1033  . # # . . .  snapshot
0:00:02.640    1035  . # # # . .  block 4 occupied
0:00:03.410    1036  . # . # . .  block 3 clear
0:00:18.220    1045  . # . # # .  block 5 occupied
0:00:19.060    1046  . # . . # .  block 4 clear
0:00:20.350    1048  . # # . # .  block 3 occupied
0:00:21.700    1049  . . # . # .  block 2 clear
0:00:40.980    1060  . . # # # .  block 4 occupied
0:00:43.440    1062  . . . # # .  block 3 clear
0:00:50.000    1066  . . . # # .  last intact record
0:00:50.000    1066  ? ? ? ? ? ?  33 late or repeated records at offset 816, left out
