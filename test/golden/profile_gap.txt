Density: 3.020 g/cm3, chosen from 4 of 7 stations
Correlation of corrected gravity with height: 0.000
Terrain corrections match a plain sum within 0.1% + 0.0030 mGal
Insets give the ground under 1 of 7 stations

Corrected values, in m and mGal
station  height  reading  free air    slab  terrain  corrected  flags
P1         1.00   99.799     0.309  -0.127    0.006     99.987
P2         6.00   98.881     1.852  -0.760    0.022     99.995
P3        12.00   97.710     3.703  -1.520    0.093     99.987
P4         5.00   99.060     1.543  -0.633    0.016     99.986
P5         1.00   99.802     0.309  -0.127    0.005     99.989
pond       4.00  101.928     1.234  -0.507    0.010    102.665  gap
road       0.00   97.859     0.000   0.000    0.001     97.860  edge

Map, north up. The top left is at 50.0 E, 550.0 N, and a character is 13.9 by 27.8 m
Corrected gravity                        Stations
+-------------------------------------+  +-------------------------------------+
|                                     |  |X                                    |
|                                     |  |                                     |
|                                     |  |                                     |
|                                     |  |                                     |
|                                     |  |                                     |
|                                     |  |                                     |
|       :::=#@@@@%=:..............:---|  |                    o                |
|       ..:-%@@@@@#-:.............----|  |       o      o              o      o|
|                                     |  |                                     |
|                                     |  |                                     |
|                                     |  |                                     |
|                                     |  |                                     |
|                                     |  |                      X              |
+-------------------------------------+  +-------------------------------------+
99.986 .:-=+*#%@ 99.995 mGal, from the stations that aren't marked X
o station   ? flagged height or coarse   X flagged edge or gap

Stations that need better terrain data
pond  gap   30.0 m from a gap in the grid, so it can't help choose the density
road  edge  50.0 m from the grid's edge, so it can't help choose the density
