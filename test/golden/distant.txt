Density: 2.670 g/cm3, as given
Correlation of corrected gravity with height: undefined
Terrain corrections match a plain sum within 0.1% + 0.0027 mGal

Corrected values, in m and mGal
station  height   reading  free air     slab  terrain  corrected  flags
A        520.00  4100.500   160.472  -58.224    0.095   4202.843
B        530.00  4098.400   163.558  -59.343    0.095   4202.710
C        540.00  4096.300   166.644  -60.463    0.053   4202.534  edge
base     520.00  4100.900   160.472  -58.224    0.000   4203.148  edge

Map, north up. The top left is at 150.0 E, 150.0 N, and a character is 6.4 by 12.8 m
Corrected gravity                        Stations
+-------------------------------------+  +-------------------------------------+
|@@@@@@%#+-:......                    |  |o               o                   X|
+-------------------------------------+  +-------------------------------------+
4202.710 .:-=+*#%@ 4202.843 mGal, from the stations that aren't marked X
o station   ? flagged height or coarse   X flagged edge or gap

Stations that need better terrain data
C     edge  20.0 m from the grid's edge, so it can't help choose the density
base  edge  5000.0 m outside the grid, so it can't help choose the density
