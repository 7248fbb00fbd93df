Density: 2.417 g/cm3, chosen from 3 of 5 stations
Correlation of corrected gravity with height: 0.000
Terrain corrections match a plain sum within 0.1% + 0.0024 mGal

Corrected values, in m and mGal
station  height  reading  free air     slab  terrain  corrected  flags
foot     101.00   50.000    31.169  -10.238    0.008     70.938
side     106.00   48.900    32.712  -10.745    0.074     70.940
top      130.00   43.500    40.118  -13.178    0.499     70.939  coarse
fence    100.00   51.000    30.860  -10.137    0.004     71.727  edge
mast     112.00   47.000    34.563  -11.353    1.084     71.294  gap height coarse

Map, north up. The top left is at 50.0 E, 350.0 N, and a character is 13.9 by 27.8 m
Corrected gravity                        Stations
+-------------------------------------+  +-------------------------------------+
|                                     |  |                                    X|
|                                     |  |                                     |
|                                     |  |                                     |
|                                     |  |                                     |
|       =+#%@@@@@@@#====              |  |X             o       ?              |
|       .:-*%@@@@@%#+===              |  |                                     |
|       ...:=#%@@%%*+===              |  |                                     |
|       ....:-+*###*+++=              |  |       o                             |
+-------------------------------------+  +-------------------------------------+
70.938 .:-=+*#%@ 70.940 mGal, from the stations that aren't marked X
o station   ? flagged height or coarse   X flagged edge or gap

Stations that need better terrain data
top    coarse  the nine cells around it give 0.376 mGal: use a finer grid
fence  edge    50.0 m from the grid's edge, so it can't help choose the density
mast   gap     70.7 m from a gap in the grid, so it can't help choose the density
mast   height  6.0 m above the highest cell around it: check both heights
mast   coarse  the nine cells around it give 1.073 mGal: use a finer grid
