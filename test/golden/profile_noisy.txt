Density: 2.606 g/cm3, chosen from 5 of 8 stations
Correlation of corrected gravity with height: 0.000
Terrain corrections match a plain sum within 0.1% + 0.0026 mGal

Corrected values, in m and mGal
station  height  reading  free air    slab  terrain  corrected  flags
P1         1.00   99.783     0.309  -0.109    0.005     99.988
P2         6.00   99.061     1.852  -0.656    0.020    100.277
P3        12.00   97.463     3.703  -1.311    0.081     99.935
P4         5.00   98.949     1.543  -0.546    0.016     99.962
P5         1.00   99.765     0.309  -0.109    0.004     99.969
ore 1      4.00   99.618     1.234  -0.437    0.015    100.430
ore 2      0.00  100.587     0.000   0.000    0.005    100.592
road       0.00   99.992     0.000   0.000    0.001     99.993  edge

Map, north up. The top left is at 50.0 E, 550.0 N, and a character is 13.9 by 27.8 m
Corrected gravity                        Stations
+-------------------------------------+  +-------------------------------------+
|                                     |  |X                                    |
|                                     |  |                                     |
|                                     |  |                                     |
|                                     |  |                                     |
|                                     |  |                                     |
|                                     |  |                                     |
|       ..::=++++=:...................|  |                    o                |
|       ...:=+++++=...................|  |       o      o              o      o|
|       ..::=+++++=-:::::::...........|  |                                     |
|       .::-==+++++++****++-::........|  |                                     |
|       ::--==+++**########*+=-::::...|  |                                     |
|       ---==++**############*+==--:::|  |                      o              |
|       -==++**###%%%%###%%%###*++=---|  |                                     |
|       =+++**##%%%@@@@@@@@@%%%#**++==|  |                                     |
|       ++**###%%@@@@@@@@@@@@@%%##**++|  |                      o              |
+-------------------------------------+  +-------------------------------------+
99.935 .:-=+*#%@ 100.592 mGal, from the stations that aren't marked X
o station   ? flagged height or coarse   X flagged edge or gap

Stations that need better terrain data
road  edge  50.0 m from the grid's edge, so it can't help choose the density
