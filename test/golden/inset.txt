Density: 2.670 g/cm3, as given
Correlation of corrected gravity with height: undefined
Terrain corrections match a plain sum within 0.1% + 0.0027 mGal
Insets give the ground under 1 of 2 stations

Corrected values, in m and mGal
station  height   reading  free air     slab  terrain  corrected  flags
A        527.21  4100.458   162.697  -59.031    0.325   4204.449
B        550.00  4098.400   169.730  -61.583    0.253   4206.800  coarse

Map, north up. The top left is at 137.0 E, 162.0 N, and a character is 3.5 by 6.9 m
Corrected gravity                        Stations
+-------------------------------------+  +-------------------------------------+
|..............::-=+*#%%@@@@@@@@@@@@@@|  |o                                   ?|
+-------------------------------------+  +-------------------------------------+
4204.449 .:-=+*#%@ 4206.800 mGal, from the stations that aren't marked X
o station   ? flagged height or coarse   X flagged edge or gap

Stations that need better terrain data
B  coarse  the nine cells around it give 0.212 mGal: use a finer grid
