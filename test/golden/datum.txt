Density: 2.670 g/cm3, as given
Correlation of corrected gravity with height: undefined
Terrain corrections match a plain sum within 0.1% + 0.0027 mGal
Insets give the ground under 2 of 2 stations

Corrected values, in m and mGal
station  height   reading  free air     slab  terrain  corrected  flags
A        575.01  4100.498   177.448  -64.383    1.788   4215.351  coarse
B        569.98  4098.404   175.896  -63.820    1.735   4212.215  height coarse

Map, north up. The top left is at 120.0 E, 150.0 N, and a character is 0.8 by 1.7 m
Corrected gravity                        Stations
+-------------------------------------+  +-------------------------------------+
|@@@@@@@@@@@@@@%%#*+=-::..............|  |?                                   ?|
+-------------------------------------+  +-------------------------------------+
4212.215 .:-=+*#%@ 4215.351 mGal, from the stations that aren't marked X
o station   ? flagged height or coarse   X flagged edge or gap

Stations that need better terrain data
A  coarse  the nine cells around it give 0.635 mGal: use a finer grid
B  height  5.0 m below the lowest cell around it: check both heights
B  coarse  the nine cells around it give 0.740 mGal: use a finer grid
