Density: 2.670 g/cm3, as given
Correlation of corrected gravity with height: undefined
Terrain corrections match a plain sum within 0.1% + 0.0027 mGal

Corrected values, in m and mGal
station  height   reading  free air     slab  terrain  corrected  flags
A        520.00  4100.500   160.472  -58.224    0.008   4202.756  edge height
B        530.00  4098.400   163.558  -59.343    0.010   4202.624  edge

Map, north up. The top left is at 360.0 E, 380.0 N, and a character is 2.8 by 5.6 m
Corrected gravity                        Stations
+-------------------------------------+  +-------------------------------------+
|                                     |  |X                                   X|
+-------------------------------------+  +-------------------------------------+
o station   ? flagged height or coarse   X flagged edge or gap

Stations that need better terrain data
A  edge    100.0 m outside the grid, so it can't help choose the density
A  height  10.0 m below the lowest cell around it: check both heights
B  edge    80.0 m outside the grid, so it can't help choose the density
