Density: 2.690 g/cm3, as given
Correlation of corrected gravity with height: -0.924
Terrain corrections match a plain sum within 0.1% + 0.0027 mGal

Corrected values, in m and mGal
station  height  reading  free air    slab  terrain  corrected  flags
P1         1.00   99.797     0.309  -0.113    0.006     99.998
P2         6.00   98.754     1.852  -0.677    0.021     99.950
P3        12.00   97.506     3.703  -1.354    0.083     99.939
P4         5.00   98.983     1.543  -0.564    0.017     99.979
P5         1.00   99.789     0.309  -0.113    0.004     99.989
ore 1      4.00   99.590     1.234  -0.451    0.015    100.388
ore 2      0.00  100.586     0.000   0.000    0.005    100.591
road       0.00  100.025     0.000   0.000    0.001    100.026  edge

Map, north up. The top left is at 50.0 E, 550.0 N, and a character is 13.9 by 27.8 m
Corrected gravity                        Stations
+-------------------------------------+  +-------------------------------------+
|                                     |  |X                                    |
|                                     |  |                                     |
|                                     |  |                                     |
|                                     |  |                                     |
|                                     |  |                                     |
|                                     |  |                                     |
|       ..............................|  |                    o                |
|       ..............................|  |       o      o              o      o|
|       ..............:::::...........|  |                                     |
|       ..........:-=++*++=-::........|  |                                     |
|       ....::::-=+**#####**+=-:::::..|  |                                     |
|       :::::--=++*#########**+==--:::|  |                      o              |
|       :---==+**#############**+==---|  |                                     |
|       --==++*##%%@@@@@@@@@%%##**+===|  |                                     |
|       ==++**##%%@@@@@@@@@@@%%%#**+++|  |                      o              |
+-------------------------------------+  +-------------------------------------+
99.939 .:-=+*#%@ 100.591 mGal, from the stations that aren't marked X
o station   ? flagged height or coarse   X flagged edge or gap

Stations that need better terrain data
road  edge  50.0 m from the grid's edge, so it can't help choose the density
