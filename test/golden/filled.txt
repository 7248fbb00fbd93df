Density: 2.258 g/cm3, chosen from 3 of 4 stations
Correlation of corrected gravity with height: 0.000
Terrain corrections match a plain sum within 0.1% + 0.0023 mGal
Insets give the ground under 3 of 4 stations

Corrected values, in m and mGal
station  height   reading  free air    slab  terrain  corrected  flags
A          7.20  4103.260     2.222  -0.682    0.050   4104.850
B         14.88  4101.924     4.592  -1.409    0.048   4105.155
C         23.96  4099.708     7.394  -2.269    0.034   4104.867
D         27.92  4099.116     8.616  -2.644    0.040   4105.128  gap

Map, north up. The top left is at 125.0 E, 160.0 N, and a character is 11.0 by 21.9 m
Corrected gravity                        Stations
+-------------------------------------+  +-------------------------------------+
|......-+#@@@@@@@@@@@#+-:.....        |  |o             o             o       X|
+-------------------------------------+  +-------------------------------------+
4104.850 .:-=+*#%@ 4105.155 mGal, from the stations that aren't marked X
o station   ? flagged height or coarse   X flagged edge or gap

Stations that need better terrain data
D  gap  30.0 m from a gap in the grid, so it can't help choose the density
