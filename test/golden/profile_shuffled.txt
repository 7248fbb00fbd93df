Density: 2.069 g/cm3, chosen from 4 of 8 stations
Correlation of corrected gravity with height: 0.000
Terrain corrections match a plain sum within 0.1% + 0.0021 mGal

Corrected values, in m and mGal
station  height  reading  free air    slab  terrain  corrected  flags
P1         1.00   99.775     0.309  -0.087    0.004    100.001
P2         6.00   98.717     1.852  -0.521    0.016    100.064
P3        12.00   97.390     3.703  -1.041    0.064    100.116
P4         5.00   98.904     1.543  -0.434    0.013    100.026
P5         1.00   99.790     0.309  -0.087    0.003    100.015
ore 1      4.00   99.592     1.234  -0.347    0.012    100.491
ore 2      0.00  100.595     0.000   0.000    0.004    100.599
road       0.00   99.988     0.000   0.000    0.000     99.988  edge

Map, north up. The top left is at 50.0 E, 550.0 N, and a character is 13.9 by 27.8 m
Corrected gravity                        Stations
+-------------------------------------+  +-------------------------------------+
|                                     |  |X                                    |
|                                     |  |                                     |
|                                     |  |                                     |
|                                     |  |                                     |
|                                     |  |                                     |
|                                     |  |                                     |
|       .........::::::::::...........|  |                    o                |
|       ..........::::::::............|  |       o      o              o      o|
|       .........:::------:...........|  |                                     |
|       .....:::::-=+**##*+-::........|  |                                     |
|       ....:::-==*##%%%%%##+=--:::...|  |                                     |
|       ::::--=++*#%%%%%%%%%#*+==--:::|  |                      o              |
|       :---=++*##%%%%%%%%%%%##*++=---|  |                                     |
|       -==++*##%%@@@@@@@@@@@%%##*++==|  |                                     |
|       =++**##%%@@@@@@@@@@@@@%%##**++|  |                      o              |
+-------------------------------------+  +-------------------------------------+
100.001 .:-=+*#%@ 100.599 mGal, from the stations that aren't marked X
o station   ? flagged height or coarse   X flagged edge or gap

Stations that need better terrain data
road  edge  50.0 m from the grid's edge, so it can't help choose the density
