Density: 2.222 g/cm3, chosen from 5 of 8 stations
Correlation of corrected gravity with height: 0.000
Terrain corrections match a plain sum within 0.1% + 0.0022 mGal
Insets give the ground under 1 of 8 stations

Corrected values, in m and mGal
station  height  reading  free air    slab  terrain  corrected  flags
P1         1.00   99.782     0.309  -0.093    0.004    100.002
P2         6.00   98.720     1.852  -0.559    0.017    100.029
P3        12.00   97.350     3.703  -1.118    0.070    100.005
P4         5.00   98.937     1.543  -0.466    0.012    100.026
P5         1.00   99.795     0.309  -0.093    0.003    100.014
ore 1      4.00   99.570     1.234  -0.373    0.011    100.442
ore 2      0.00  100.604     0.000   0.000    0.004    100.608
road       0.00  100.015     0.000   0.000    0.000    100.015  edge

Map, north up. The top left is at 50.0 E, 550.0 N, and a character is 13.9 by 27.8 m
Corrected gravity                        Stations
+-------------------------------------+  +-------------------------------------+
|                                     |  |X                                    |
|                                     |  |                                     |
|                                     |  |                                     |
|                                     |  |                                     |
|                                     |  |                                     |
|                                     |  |                                     |
|       ..............................|  |                    o                |
|       ..............................|  |       o      o              o      o|
|       ..............:::::...........|  |                                     |
|       .........::-=+***+=-::........|  |                                     |
|       .....:::-=+*#######*+=-:::....|  |                                     |
|       ..:::--=+**#########**+=--::::|  |                      o              |
|       ::--==+**#############**+==--:|  |                                     |
|       --==++*##%%@@@@@@@@@%%##**+==-|  |                                     |
|       ==++**#%%@@@@@@@@@@@@@%%#**++=|  |                      o              |
+-------------------------------------+  +-------------------------------------+
100.002 .:-=+*#%@ 100.608 mGal, from the stations that aren't marked X
o station   ? flagged height or coarse   X flagged edge or gap

Stations that need better terrain data
road  edge  50.0 m from the grid's edge, so it can't help choose the density
